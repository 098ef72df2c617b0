# Notes

## Rules that must always hold
1. A device's floor for a component never goes down, and is never forgotten. So if a device reports
   999 by mistake, each honest report of that component is flagged from then on, unless the device is
   enrolled under a new id.
2. A report is flagged as a rollback exactly when its version is below the device's own floor, even if
   the one before it was the same. Any other report, such as a component's first, sets the floor to its
   version.
3. Versions compare part by part as whole numbers, and a missing part counts as zero.
4. The baseline has no say in what's a rollback, and the floor has none in what meets the baseline.
5. A report that was acknowledged is never lost or changed, and if it was flagged, it reaches the
   dashboard and the incident desk's file.
6. Only a device's own key can report for it, and only staff can see the fleet or set a baseline.
7. A device's or a component's page shows the version and the time of the latest report.
8. Issuing a key, adding a member of staff or removing an admin needs the caller's password, unless
   they logged in during the last ten minutes.
9. Unless its boot is refused whole, a valid version below the device's floor is flagged, whatever
   else the boot holds. Under a new key, the first such version of each component is always newly
   flagged.
10. A boot's refused entries reach staff, and never change a floor. Keeping a boot that's refused whole
    changes no floor, report or incident. Both kinds of refusal survive a restart.
11. One admin always remains, even if two remove each other at once.
12. An incident stays new until someone who has seen its latest alarm acknowledges or closes it.
13. Every flagged report is in exactly one incident, and a closed incident never changes.
14. Nothing that staff do to an incident changes a floor or a report.
15. "Acknowledge all" changes only new incidents, and only those of the component that it was shown
    for. Each of them then shows who acknowledged it, when, and with what note, even after a restart.
16. A file of incidents has just the rows that its filters match, however many incidents there are.

## Other rules

### Devices and components
- A device's id is 1 to 64 letters, digits or any of `-_.:`, and starts with a letter or a digit.
  Case matters.
- A device has at most one key, and keeps its floors when that's replaced or revoked.
- A component exists once a report of it is accepted, or staff give it a baseline.
- A baseline may be raised, lowered or cleared. With none, a report neither meets it nor misses it,
  and `meets_baseline` is null.

### Boots
- Leading zeros in a version's parts are dropped.
- A boot's accepted entries and its refused ones are saved together or not at all.
- The reply has a refused name in full. Staff see a refused string without its quotes, and any other
  value as JSON. Control characters and direction marks are shown as escapes, such as `\u0000`.
- A boot that's both unreadable and over the limit gets 400. Unreadable boots don't count toward the
  limit. The minute for skipping a repeat runs from the refusal that was kept.
- Half of a surrogate pair in a boot is read as U+FFFD, so two names that differ only there repeat.

### Incidents
- An acknowledged incident may be acknowledged again. An alarm leaves the handler as it was.
- "Acknowledge all" saves 1,000 incidents at a time, oldest alarm first. A form whose hidden fields
  don't name a component, a status and a report of that component gets 400.
- A note's characters are Unicode code points. It's kept as it was sent, and is blank if it has only
  white space.
- A key that was revoked and then replaced no longer counts as revoked, so closing needs a recovery.
- A retry saves no report, so it doesn't clear "A later boot was refused". A name such as `Radio` isn't
  an entry of `radio`, so it doesn't bring that warning.

### Pages and files
- Times are the server's, in UTC. Reports are judged in the order of arrival, and "newest", "oldest"
  and "later" go by that too, even if the clock is set back.
- Lists of reports and the CSV show the floor and the baseline as they were when each report arrived.
  A device's or a component's page compares the latest report with today's baseline.
- An open dashboard updates its counts only at a rollback, or when the number of new incidents or the
  warning about saving changes.
- "Rolled back now" counts the components or devices whose latest report is a rollback.
- "Reports aren't being saved" comes when the server fails to save a boot, and only then. The cause
  doesn't matter, nor whether the boot had only a refusal to keep.
- An incident's page lists its flagged reports newest first, a page at a time, and all of its actions
  oldest first.
- A `component` filter that names no component matches nothing. An empty `status` gets 400.
- An incident that changes while someone pages through the list may be on two pages or on none. One
  that changes during a download is in the file at most once, as it was before or after.
- Both CSV files are oldest first, and are made for spreadsheets. Each starts with a byte-order mark,
  and has a `'` before a cell that one might change. That's any name or version with a digit, except
  a plain whole number, so 2.10 is written `'2.10` and SN-1 is written `'SN-1`.

### Staff
- Nobody can sign themselves up. An admin comes from `ADMIN_NAME` and `ADMIN_PASSWORD`, once for each
  name, so a restart doesn't bring back one who was removed.
- An admin gets 403 for removing themselves. A removed admin's sessions end at once, though a
  dashboard's stream or a download that's already open may run for 30 s more. Staff whom they added
  stay.
