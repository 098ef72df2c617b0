# Notes

## Open questions about the spec
- Should staff see a request that gets 400 because it isn't valid HTTP, such as one with a broken
  chunk? The server refuses it before the route is told which device sent it, so it stays unseen, as
  a 401 and a 413 do.

## Rules that must always hold
1. A device's floor for a component never goes down, and is never forgotten.
2. A report is flagged as a rollback exactly when its version is below the device's own floor. Any
   other report sets the floor to its version.
3. Versions compare part by part as whole numbers, and a missing part counts as zero.
4. The baseline has no say in what's a rollback, and the floor has none in what meets the baseline.
5. A report that was acknowledged is never lost or changed, and if it was flagged, it reaches the
   dashboard and the incident desk's file.
6. Only a device's own key can report for it, and only staff can see the fleet or set a baseline.
7. A device's or a component's page shows the version and the time of the latest report.
8. Issuing a key, adding a member of staff or removing an admin needs the caller's password, unless
   they logged in during the last ten minutes.
9. Unless its boot is refused whole, a valid version below the device's floor is flagged, whatever
   else the boot holds.
10. A boot's refused entries reach staff, survive a restart, and never change a floor.
11. One admin always remains, even if two remove each other at once.
12. An incident stays new until someone who has seen its latest alarm acknowledges or closes it.
13. Every flagged report is in exactly one incident, and a closed incident never changes.
14. Nothing that staff do to an incident changes a floor or a report.
15. "Acknowledge all" changes only new incidents, and only those of the component that it was shown
    for.
16. Each incident that it acknowledges shows who did that, when, and with what note, even after a
    restart.
17. Keeping a boot that's refused whole changes no floor, report or incident, and it survives a restart.
18. Under a new key, a device's first accepted version below its floor is always newly flagged. That
    goes for each of its components.
19. A file of incidents has just the rows that its filters match, however many incidents there are.

## Other rules
- A version is 1 to 16 whole numbers with dots between them, each below 2^64. Leading zeros are
  dropped. Anything else is refused, including a JSON number, since that can't tell 2.10 from 2.1.
- A floor is never reset or retired. If a device reports 999 by mistake, each honest report of that
  component is flagged from then on, unless the device is enrolled under a new id.
- Reports are judged in the order that they arrive, so one that comes after a later, higher boot's is
  flagged. README.md's rule for retries makes no exception for that.
- Any valid component name is accepted. A component exists once a report of it is accepted, or staff
  give it a baseline.
- A device's first report of a component is never a rollback. Every report below the floor is
  flagged, even if the one before it was the same.
- A boot's accepted entries and its refusals are saved together or not at all.
- The reply has a refused name in full. Staff see a refused string without its quotes, and any other
  value as JSON. Control characters and direction marks are shown as escapes, such as `\u0000`.
- A boot that's both unreadable and over the limit gets 400. Unreadable boots don't count toward the
  limit. The minute for skipping a repeat runs from the refusal that was kept.
- Half of a surrogate pair in a boot is read as U+FFFD, so two names that differ only there repeat.
- A device's id is 1 to 64 letters, digits or any of `-_.:`, and starts with a letter or a digit.
  Case matters. A component's name is the same, but can't have capitals.
- Devices, components, reports, incidents and their actions are never removed. A device has at most
  one key, and keeps its floors when that's replaced or revoked. A key outlasts whoever issued it,
  staff or admin.
- A baseline may be raised, lowered or cleared. With none, a report neither meets it nor misses it,
  and `meets_baseline` is null.
- Lists of reports and the CSV show the floor and the baseline as they were when each report arrived.
  A device's or a component's page compares the latest report with today's baseline.
- An open dashboard updates its counts at each rollback, and whenever the number of new incidents
  or the warning about saving changes. A refusal of either kind alone doesn't update it.
- "Rolled back now" counts the components or devices whose latest report is a rollback.
- An acknowledged incident may be acknowledged again, which makes the caller its handler. An alarm
  leaves the handler as it was.
- An alarm counts as seen once it has been counted in the number on "Acknowledge all", even if its row
  was on a later page.
- "Acknowledge all" saves 1,000 incidents at a time, oldest alarm first. If it's cut short, by a
  crash or the server's time limit on a request, the rest stay new, and pressing it again takes those.
  A form whose hidden fields don't name a component, a status and a report of that component gets 400.
- A note's characters are Unicode code points. It's kept as it was sent, and is blank if it has only
  white space.
- A key that was revoked and then replaced no longer counts as revoked, so closing needs a recovery.
- A retry saves no report, so it doesn't clear "A later boot was refused". A name such as `Radio` isn't
  an entry of `radio`, so it doesn't bring that warning.
- An incident's page lists its flagged reports newest first, a page at a time, and all of its actions
  oldest first.
- A `component` filter that names no component matches nothing. An empty `status` gets 400.
- An incident that changes while someone pages through the list may be on two pages or on none. One
  that changes during a download is in the file at most once, as it was before or after.
- Both CSV files are oldest first, and are made for spreadsheets. Each starts with a byte-order mark,
  and has a `'` before a cell that one might change. That's any name or version with a digit, except
  a plain whole number, so 2.10 is written `'2.10` and SN-1 is written `'SN-1`.
- Times are the server's, in UTC. "Newest", "oldest" and "later" go by the order of arrival, even if
  its clock is set back.
- "Reports aren't being saved" comes whenever the server fails to save a boot, whatever the cause,
  even if the boot had only refusals to keep. A write by staff neither brings it nor ends it.
- A busy server still saves a report whose device hangs up while it waits.
- Nobody can sign themselves up. An admin comes from `ADMIN_NAME` and `ADMIN_PASSWORD`, once for each
  name, so a restart doesn't bring back one who was removed.
- An admin may remove any other admin, and gets 403 for themselves. The removed admin's sessions end
  at once, though a dashboard's stream or a download that's already open may run for 30 s more. Staff
  whom they added stay.
