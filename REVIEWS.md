# Reviews

## 2027-01-07, at 393d026

**No bug found.** Everything below was tried on the built server.

### What was tried
- Odd boots, names, versions, notes, filters and page cursors, with the longest names and versions.
- About 40,000 random reports and 4,000 actions and presses, against a model written for this review.
  It compared both CSV files, every filter's pages and the button's number, after each of eight kills.
  The first 12,000 boots were saved by the release from before incidents, and the start that upgrades
  them was killed six times.
- 3.2 million flagged reports. Each page tried took under 0.01 s, and the CSV was complete in 16 s.
- A bad build on 120,000 devices, with two people pressing "Acknowledge all" at once while 6,000 of
  them alarmed again. Just those stayed new, and each of 3,244 that were sampled had one action.
- 5,000 devices that report at once, and 5,000 that hang up without waiting. One boot sent 64 times
  under one key, 150 overlapping replacements of a device's key, and two admins removing each other.
- Guests, a device's key on staff pages, another site's form, and a session over ten minutes old.
- A second server on the same data, and a journal cut in half. Both times it refused to start.

Not tried: live.js, since there's no browser here, though both of its streams sent their events. Nor a
full disk, or a clock that's set back.

### For the owner to decide
These aren't bugs, since README.md or NOTES.md allows each, or leaves it open. But each could hurt.
In the first five, the device's floor for radio is 2.10.

1. **"Acknowledge all" takes alarms that were never on the screen.** One device sends 1.0, and then
   120 others send 2.8. The first page of the list shows only 2.8, and its button acknowledges the 1.0
   too. Should it take an incident whose version differs from the bad build's? This goes with the open
   question in NOTES.md.
2. **A late retry makes a rolled-back device look recovered.** It sends 2.10 under the Idempotency-Key
   A, then 2.8 under B, and then A arrives again. Its page says "2.10, OK", and the incident is
   recovered and can be closed, though its last boot was 2.8. The notes warn only of the opposite case,
   where a late report is flagged. Should a repeat of an earlier boot count as a recovery?
3. **An incident can be closed as recovered after a refused version.** A device sends 2.8, 2.10 and
   then `2.8-rc1`, which gets 400. The incident is still recovered, its page doesn't mention the
   refusal, and closing it succeeds. Should that page warn the desk?
4. **Staff see nothing of a rollback in a boot that's refused whole.** After one boot and 599 retries
   of it, 2.8 gets 429, and the device's page still says "2.10, OK". Nor is 2.8 judged if another entry
   has a byte that isn't UTF-8, if an ignored field repeats a name inside itself, or if the
   `Idempotency-Key` header is sent twice. Each gets 400, and README.md's list leaves out the last.
   Should staff be told that a device's boots are being refused?
5. **A device that's still rolled back can be left with no unclosed incident.** It sends 2.8 under the
   Idempotency-Key B. Staff revoke its key, close the incident and issue a new key. It sends 2.8 under
   B again that day, as an image with a stuck boot counter would. That's taken for a retry, so no
   incident opens. Should a retry count across a change of the device's key?
6. **A session that's left open can silence a device.** Ten minutes after the login, issuing a key gets
   403 without the password, but revoking one succeeds. The device then can't report until it's given
   a new key, and its incidents can be closed unrecovered. Should revoking need the password too?
