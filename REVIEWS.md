# Reviews

## 2027-01-07, at 393d026

**No bug found.** Everything below was tried on the built server.

### What was tried
- Odd boots, names, versions, notes, filters and page cursors, with the longest names and versions.
- About 40,000 random reports and 4,000 actions and presses, against a model written for this review.
  It compared both CSV files, every filter's pages and the button's number, after each of eight kills.
  The first 12,000 boots were saved by the release from before incidents, and the start that upgrades
  them was killed six times.
- 3.2 million flagged reports. Each page tried took under 0.01 s, and the CSV was complete in 16 s.
- A bad build on 120,000 devices, with two people pressing "Acknowledge all" at once while 6,000 of
  them alarmed again. Just those stayed new, and each of 3,244 that were sampled had one action.
- 5,000 devices that report at once, and 5,000 that hang up without waiting. One boot sent 64 times
  under one key, 150 overlapping replacements of a device's key, and two admins removing each other.
- Guests, a device's key on staff pages, another site's form, and a session over ten minutes old.
- A second server on the same data, and a journal cut in half. Both times it refused to start.

Not tried: live.js, since there's no browser here, though both of its streams sent their events. Nor a
full disk, or a clock that's set back.

### For the owner to decide
These aren't bugs, since README.md or NOTES.md allows each, or leaves it open. But each could hurt.
In the first five, the device's floor for radio is 2.10.

1. **"Acknowledge all" takes alarms that were never on the screen.** One device sends 1.0, and then
   120 others send 2.8. The first page of the list shows only 2.8, and its button acknowledges the 1.0
   too. Should it take an incident whose version differs from the bad build's? This goes with the open
   question in NOTES.md.
2. **A late retry makes a rolled-back device look recovered.** It sends 2.10 under the Idempotency-Key
   A, then 2.8 under B, and then A arrives again. Its page says "2.10, OK", and the incident is
   recovered and can be closed, though its last boot was 2.8. The notes warn only of the opposite case,
   where a late report is flagged. Should a repeat of an earlier boot count as a recovery?
3. **An incident can be closed as recovered after a refused version.** A device sends 2.8, 2.10 and
   then `2.8-rc1`, which gets 400. The incident is still recovered, its page doesn't mention the
   refusal, and closing it succeeds. Should that page warn the desk?
4. **Staff see nothing of a rollback in a boot that's refused whole.** After one boot and 599 retries
   of it, 2.8 gets 429, and the device's page still says "2.10, OK". Nor is 2.8 judged if another entry
   has a byte that isn't UTF-8, if an ignored field repeats a name inside itself, or if the
   `Idempotency-Key` header is sent twice. Each gets 400, and README.md's list leaves out the last.
   Should staff be told that a device's boots are being refused?
5. **A device that's still rolled back can be left with no unclosed incident.** It sends 2.8 under the
   Idempotency-Key B. Staff revoke its key, close the incident and issue a new key. It sends 2.8 under
   B again that day, as an image with a stuck boot counter would. That's taken for a retry, so no
   incident opens. Should a retry count across a change of the device's key?
6. **A session that's left open can silence a device.** Ten minutes after the login, issuing a key gets
   403 without the password, but revoking one succeeds. The device then can't report until it's given
   a new key, and its incidents can be closed unrecovered. Should revoking need the password too?

## 2027-01-07, at 094d76e

**One bug, which needs a great many incidents.** This review looked where the one above didn't.
Everything below was tried on the built server.

### Bug: a filtered `/incidents.csv` fails, or stops short, once there are many incidents
**Input.** The device M-1 sends modem 3 and then 2, which opens incident 1. Then 500,000 devices each
send `{"radio": "2.10", "main-image": "8", "boot-loader": "1.4"}`, and then 2.8, 7 and 1.3. That makes
1,500,001 incidents. With the server otherwise idle:

| Staff do this | The right answer | What the program did |
|-|-|-|
| Open `/incidents?component=modem`, and follow "Download these as CSV" | A file with incident 1, as the list shows | 500, "this needs more CPU time than a request's limit of 250 ms: ask for less at a time", in 10 of 10 tries |
| Get `/incidents.csv?status=closed`, with none closed | Just the headings | The same 500, in 10 of 10 tries |
| Close incidents 1 to 2,500 and 1,500,001, after revoking their keys, and get that file again | 2,501 rows | 200 and the first 2,500 rows, and then it broke the connection, in 4 of 5 tries |

**Why it's wrong.** README.md says that the list and its file take the same filters, and gives no limit
on incidents. Nobody can ask for less than one row, and the file of all 1,500,001 comes whole. curl
reports the broken download, but what it has saved ends at a whole row and looks complete.

**How many it takes** will depend on the machine. With those names and versions, no try failed at
510,001 incidents, 1 in 5 did at 750,001, and over half did at 1,000,000. With the longest names and
versions, both tries failed at 320,000, which was 5,000 devices with 64 components each. Incidents are
never removed, so the number only grows.

### What else was tried
- Every link and form on 123 pages, with a browser's headers and ids such as `a:b`, `x.csv` and
  `reports`. Odd staff names and passwords, a stale cookie, and an Idempotency-Key on staff's forms.
- Boots over HTTP/1.0, in chunks, and with odd headers. A proxy's headers, with 3,000 wrong keys from
  the same address as a good one.
- A full disk and failing syncs, both by failing the system calls, and full memory. Each write that
  was refused got 507 or 503. It recovered from the disk's faults by itself, and a retry was saved
  once.
- The clock set back 400 days, forward 30 years and to 1970, with restarts. Reports stayed in order,
  and a press still left a later alarm new.
- Data from the first release, upgraded directly and by way of a later one. Every floor, flagged
  report, key and login that was checked was kept, and the older builds then refused the data.
- Five handovers to a new process during 28,000 reports. Each one that got 201 is in the CSV once.
- Eight presses at once with the largest names, versions and note, while devices reported and 180
  streams were open. An incident with 5,000 actions.
- A shutdown, and the removal of its reader, during a download. Each broke the connection, so neither
  passed for a whole file. With a table's file missing or damaged, the server refused to start.

Not tried: live.js has been read again, but has still never been run.

### For the owner to decide
These go on from the six above.

7. **Nothing on the pages says that reports can't be saved.** With the disk full, every boot gets 507,
   and with failing syncs, 503. `/healthz` still says `ok`, and the dashboard loads as usual, so it looks
   like a quiet fleet. Only the log says so. Should the health check fail, or the dashboard warn?
8. **A very large press ends in an error.** "Acknowledge all" on 497,500 incidents got 500 after 13 s,
   with 71,500 still new, and a second press took those. NOTES.md allows for the time limit on a
   request, but this was the limit on CPU time. Is pressing twice good enough?
9. **A wrong clock stretches two limits.** A session got 403 for a key after 11 minutes, and got one
   without a password once the clock was set back an hour. A rollback that was saved while the clock
   was years ahead was still taken for a retry three days after it was put right. Should NOTES.md say
   that rule 8 and the day for retries go by the server's clock?
10. **A few report ids in `/rollbacks.csv` have a `'` before them.** It was 3 of 29,172, such as
    `'06647e131837783596363641e8796785`, which looks like a number. NOTES.md mentions the mark only for
    names and versions, so a script that matches ids with devices' replies would work, and then miss
    one now and then. Should every id have the mark, or should the notes warn of it?
