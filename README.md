# Rollback Floor Tracker

This service tells a fleet team when a device has gone back to older firmware. After every boot, a
device reports the security version of each of its components. The service remembers the highest that
the device has reported for each, which is its *floor*, and flags any lower report as a *rollback*, even
when it meets the *baseline* that staff have set for the fleet. A rollback opens an *incident*, which
staff see arrive live, work through, and download for the incident desk.

## A first rollback

Run these in one shell, from the top of a fresh checkout. They need `stet`, `curl` and a free port 8080.
First build and start the server, and log in as its admin:

    stet build
    mkdir tmp/demo
    DATA=tmp/demo/data ADMIN_NAME=admin ADMIN_PASSWORD=a-long-password tmp/main > tmp/demo/log 2>&1 &
    curl -s --retry 10 --retry-connrefused -c tmp/demo/cookies 127.0.0.1:8080/login \
      -d 'name=admin&password=a-long-password'

Set the radio's baseline to 2.5, and enroll the device SN-1, which gets a key:

    curl -s -b tmp/demo/cookies 127.0.0.1:8080/baselines -d 'component=radio&baseline=2.5'
    KEY=$(curl -s -b tmp/demo/cookies 127.0.0.1:8080/devices -d id=SN-1 \
      -H 'Accept: application/json' | cut -d'"' -f8)

The device boots with radio 2.10, and then with 2.9:

    curl -s 127.0.0.1:8080/api/reports -H "Authorization: Bearer $KEY" --json '{"versions": {"radio": "2.10"}}'
    curl -s 127.0.0.1:8080/api/reports -H "Authorization: Bearer $KEY" --json '{"versions": {"radio": "2.9"}}'

The second reply says that 2.9 meets the baseline, and is still a rollback:

```json
{"device":"SN-1","reports":[{"id":"…","component":"radio","version":"2.9","floor":"2.10",
  "rollback":true,"baseline":"2.5","meets_baseline":true}]}
```

That has opened incident 1. Acknowledge it, having seen its one report, and download the desk's file:

    curl -s -b tmp/demo/cookies 127.0.0.1:8080/incidents/1/acknowledge -d 'seen=1&note=asked+the+depot'
    curl -s -b tmp/demo/cookies 127.0.0.1:8080/incidents.csv

Each `'` in it stops a spreadsheet from changing a cell, such as 2.10 to 2.1:

```csv
incident,status,device,component,lowest_version,floor,reports,first_at,last_at,recovered,handler
1,acknowledged,"'SN-1","radio","'2.9","'2.10","1","…","…","no","admin"
```

To see the pages, log in at http://127.0.0.1:8080 with the same name and password. When you're done,
stop the server and remove the example's data:

    kill $! && wait $!
    rm -r tmp/demo

## Running it

`HOST` and `PORT` say where the server listens, and `DATA` is the folder for its data, which is `data`
by default. When you deploy it, list its names in `HOSTS`, put it behind a proxy that does TLS, and set
`STET_BEHIND_PROXY=https`. Staff have these pages:

| Page | What's there |
|-|-|
| `/` | The rollbacks, newest first. New ones appear without a reload |
| `/rollbacks.csv` | All of them, for the incident desk, each with its incident's number |
| `/incidents` | The incidents, most urgent first. Its first page updates without a reload. Acknowledge all of one component's new ones |
| `/incidents/N` | One incident's facts, reports and actions, and a warning if a later boot was refused. Acknowledge or close it |
| `/incidents.csv` | The incidents, in order of number |
| `/refusals` | Each device's latest boot with refused entries, and its latest that was refused whole, newest first |
| `/devices` | Each device's floors, reports and unclosed incidents. Enroll a device, and replace or revoke its key |
| `/components` | Each component's devices and reports. Set its baseline |
| `/reports` | Every report |
| `/account`, `/staff` | Change your password. An admin adds and removes staff, and removes other admins |

To replace an admin, restart with a new `ADMIN_NAME` and `ADMIN_PASSWORD`, log in as them, and remove
the old one on the Staff page.

Data from before there were incidents gets them at its first start, before any request is answered.
That takes about 15 s for each million reports, and if it's cut short, the next start goes on from
there.

An earlier release may not open the data once this one has used it, so back it up first.

## Reporting

A device gets its key when it's enrolled, on the Devices page or by a script like the one above. The key
outlasts whoever issued it, whether staff or admin, and others may have copied it too. Removing a person
doesn't shut a copy out. Only replacing or revoking the key does, on the device's page.

Issuing a key needs your password, unless you logged in during the last ten minutes. Revoking one needs
no password, so that it's quick in an emergency.

After each boot, a device posts its components' versions, as strings, to `/api/reports`:

```json
{"versions": {"boot-loader": "1.4", "radio": "2.10", "main-image": "7"}}
```

A component may have any valid name. The reply is a 201 with a report for each.

### Refused entries

Each entry of `versions` stands alone, and fields beside `versions` are ignored. An entry is refused
for the first of these that applies. It then makes no report or component, and moves no floor.

| Reason | When |
|-|-|
| `bad_name` | Its name isn't 1 to 64 lower-case letters, digits or any of `-_.:`, starting with a letter or a digit |
| `bad_version` | Its value isn't a string of 1 to 16 whole numbers below 2^64, with dots between them. A JSON number is refused, since it can't tell 2.10 from 2.1 |
| `too_many_components` | It's new to the device, and the boot's valid new components would take that past 64 |

The other entries are judged and saved, and the reply is still a 201. If none is accepted, it's 400,
or 409 when every reason is `too_many_components`. Each of those replies lists the refused entries
in the order that they were sent:

    "refused":[{"component":"main-image","reason":"bad_version"}]

Each device's latest boot that had a refused entry is kept, even if it was a retry or nothing in it
was accepted. The device's page and `/refusals` show its time and those entries, with names and
values cut to 64 characters. A later clean boot doesn't clear it. Refusals aren't rollbacks, and stay
out of the CSV.

### Boots that are refused whole

None of a boot is judged if one of these applies:

| Status | When | Staff see |
|-|-|-|
| 401 | Its key is wrong | **Nothing** |
| 413 | Its body is over 64 KiB | **Nothing** |
| 400 | Its body isn't JSON in UTF-8, repeats a name, or has no `versions` object of 1 to 64 entries | `unreadable` |
| 429 | The device is over its limit of boots. It may send 600 at once and 600 more each hour. Retries count, and so do boots with refused entries | `too_many_boots` |

Nor do they see a request that isn't valid HTTP, or that never finishes arriving.

Each device's latest boot that got that 400 or 429 is kept, with its time and reason, and the device
gets the same reply even if it can't be saved. The same reason again within a minute is skipped,
unless a report of that device was saved in between.

The device's page and `/refusals` show it beside any refused entries. Neither kind replaces the other,
and a clean boot clears neither. A device has one row on `/refusals`, placed by its later refusal, and
counts once in the dashboard's "Devices with refused entries".

### Retries

A device that retries should send an `Idempotency-Key` header, with a new value for each boot, such
as 16 random bytes in hex. A boot is a retry if, for each of its accepted entries, the component's
latest report has the same version, came under the same value, is less than a day old, and came after
the device was issued its present key. It then gets the same reports again, and they aren't saved
twice. A boot with several such headers is judged as if it had none.

Any other boot is judged and saved, even under a value that has been used. So a rollback that brings
back an old boot counter is still flagged. So is a retry that arrives after a later boot has raised
the floor, since nothing tells the two apart.

### When boots can't be saved

With the disk or memory full, a boot gets 507, and with a failing disk, 503. From then until a report
is next saved, the dashboard and `/incidents` say "Reports aren't being saved", and their first pages
gain and lose that without a reload. A retry saves no report, so it doesn't end the warning, and a
restart forgets it. `/healthz` still gets 200, so that a proxy lets staff and devices through.

## Incidents

An incident is one row for a rollback that the desk has to deal with, however often the device boots.
A flagged report joins the unclosed incident of its device and component, or else opens one. They're
numbered from 1, and a boot's entries count in the order that they were sent. Retries, refused
entries and baselines have no say.

- Its status is `new`, `acknowledged` or `closed`.
- It's *recovered* while the device's latest report of that component isn't flagged. That never
  changes its status.
- A flagged report is an *alarm* if it opens the incident, is lower than every version in it, or
  comes while it's recovered. An alarm makes it `new`, and any other report leaves its status alone.
- Once it's closed it stays as it was, recovered or not, and the next rollback opens another.

The list has the new ones first, then the acknowledged and then the closed, each by latest alarm,
newest first. An incident's floor is the one at its latest flagged report, and its lowest version is
the first among equals. The list and its file take two filters. `component` is an exact name, or blank
for all. `status` is one of the three, `all`, or by default `open`, which means unclosed. Any other
gets 400.

An incident's page posts to `/incidents/N/acknowledge` or `/incidents/N/close`. `seen` is how many
flagged reports it had when the page was shown.

Success is a 303 back to that page, and makes the caller its *handler*. The action is kept with its
time, note and author's name, even after that person is removed. Otherwise nothing changes, and the
reply is the first of these that applies:

| Status | When |
|-|-|
| 404 | There's no such incident |
| 400 | `seen` isn't from 1 to its count of reports, the note is over 500 characters, or it's being closed with a blank note |
| 409 | It's closed, a report after the first `seen` was an alarm, or it's being closed while it isn't recovered and the device's key isn't revoked |

An unclosed incident's page says "A later boot was refused" if the device's kept whole refusal, or a
kept refused entry of that component, arrived after the component's latest report. It gives the later
one's time, and has no say in recovery or closing. **Only the kept refusals count,** so the warning
goes if a later boot's refused entries replace that entry, and a 401 or a 413 never brings it.

### Acknowledging a bad build

Filter the list to one component, with the status `open`, `new` or `all`. If that component has new
incidents, the first page has a button, "Acknowledge all N new", with a note that may be left empty.
A live update keeps N right, and leaves the note alone.

Pressing it acknowledges each of them, on every page, as if from its own. One that someone has
acknowledged or closed meanwhile is left as it is. **One that opened or had an alarm after the button
was last updated stays new,** since you haven't seen that, and the list then has a button for it.
Either way you get a 303 back to the list, with the same filters. A note of over 500 characters gets
400, and nothing changes. Closing is done one incident at a time.

## Limits to know about

- "Acknowledge all" also takes a lower version that's on a later page. An alarm counts as seen once
  it's in the button's number, even if its row was never on the screen.
- A press on hundreds of thousands of incidents can end in a 500. If it does, or a crash or the server's
  time limit cuts it short, the rest stay new, and pressing again takes them.
- A late retry of a healthy boot counts as a recovery. If it arrives after a rollback, the incident can
  be closed though the device is still running the older build.
- The ten minutes for passwords and the day for retries go by the server's clock, so setting it back
  stretches them.
- A report's id in `/rollbacks.csv` can have a `'` before it too, as names and versions do, if it
  happens to look like a number. Strip that before you match ids with devices' replies.

## What's proved, and what's only tested

You can rely on these, since they're proved of what the server saves:
- A floor never goes down, and no report is changed or removed.
- A report is flagged exactly when it's below its device's floor, whatever the baseline is.
- Each flagged report goes in one incident as it arrives, and stays there.
- Acknowledging or closing an incident changes no floor and no report.

The proofs take Stet's storage and server libraries on trust, and **the rest of a request's path is
only tested:**
- Only tests check that a request or a form is read rightly, and that the right device, person and
  values are passed on.
- Only tests check that a valid request is accepted, and which status an invalid one gets.
- Only tests check what's sent back, in replies, pages, both CSV files and the live streams.
- Only tests check that what's saved survives a restart, a crash, a power loss or a full disk.

`stet prove` checks the proofs, and `stet test --scripts` runs the tests.

### Rule by rule

The numbers are those of the rules in NOTES.md. What's only tested above is only tested for each of
these too.

1. **A floor never goes down.**
   - It's proved that no request can lower a floor or forget one, and that only a new report of that
     device and component moves it.
2. **A report below the floor is a rollback.**
   - It's proved that a report is flagged exactly when it's below its device's floor, and otherwise sets
     the floor. So it's flagged exactly when the device once reported a higher version.
   - It's proved that a boot is taken for a retry only if its accepted versions are already the device's
     latest. The rest of what makes a retry, such as the limit of a day, is only tested.
3. **Versions compare as numbers.**
   - It's proved that a version is 1 to 16 whole numbers below 2^64, with dots between them, and reads
     back the same from its text.
   - It's proved that versions compare part by part, with a missing part as zero.
4. **The floor and the baseline are separate.**
   - It's proved that only the floor decides whether a report is flagged, and that only the baseline at
     the time decides whether it meets the baseline.
5. **No report is lost or changed.**
   - It's proved that no request can change a report, or remove it, its device or its component.
   - It's proved that just the flagged reports go in the list that the dashboard and the CSV read.
   - It's only tested that reports stay in order if the clock is set back, and that a busy server saves
     one whose device has hung up.
6. **Only staff see the fleet.**
   - It's proved that `POST /api/reports` needs a credential, and that every other route needs a member
     of staff, except logging in, the stylesheet, the script and the health check.
   - Every write checks that only a device's own key reports for it, and that only staff change a
     baseline or act on an incident. That's tested, but isn't proved.
   - It's only tested who counts as staff, that the credential has to be a device's key, and that no
     reply tells a guest or another device that a device exists or has rolled back.
7. **Pages show the latest report.**
   - It's proved that a report is saved with the server's time, and that what's stored for a device's
     component has the version and the time of its latest report.
8. **Giving access needs a password.**
   - It's proved that issuing a key, making someone staff or removing an admin needs a password, or a
     login in the last ten minutes.
   - It's only tested that this has to be the caller's own.
9. **No bad entry or new key hides a rollback.** This leaves out a boot that's refused whole.
   - It's proved that a valid entry below its floor is saved and flagged, whatever the other entries are,
     unless it repeats the latest report under the same `Idempotency-Key`.
   - It's proved that even such a repeat is saved and flagged, if that report has an id from before the
     device's key. That ids show which came first is tested, and checked whenever a key is issued.
   - It's only tested which entries count as valid, and which boots are refused whole.
10. **Refusals reach staff, and move nothing.**
    - It's proved that unless its boot is refused whole, each entry becomes its component's latest
      version or is kept as refused, and that a refused entry moves no floor.
    - It's proved that keeping a boot that's refused whole changes no floor, report or incident.
    - It's proved that a kept refusal has the server's time, and that only a later one of the same kind
      replaces it.
    - It's proved that a boot that reaches the route's handler is never answered without a try at saving
      something, unless it's skipped as a repeat.
    - It's only tested what's refused and why, what counts as a repeat, when an incident's page warns of
      a refusal, and that refused entries are still saved when the reply is a 400 or a 409.
11. **One admin always remains.**
    - Every write checks that an admin is still one after their own change. That's tested, but isn't
      proved.
    - It's only tested that nobody but an admin can remove one, and that one remains when two remove each
      other at once.
12. **An incident is new until its alarm is seen.**
    - It's proved that an alarm makes its incident new, that no other report changes its status, and that
      only a saved action takes it out of `new`.
    - It's proved that an action from its own page is taken exactly when it's unclosed and `seen` is from
      its latest alarm to its count of reports, except that closing also needs a note, and a recovery or
      a revoked key. It's proved that any other action changes nothing.
    - **It's only tested that the person was really shown that alarm.** That depends on what their page
      sends, both for one incident and for "Acknowledge all".
13. **Each rollback is in one incident.**
    - It's proved that each flagged report goes in an unclosed incident of its device and component, and
      stays there, and that no other report goes in one.
    - It's proved that no incident is removed, and that no action or closed incident changes.
    - It's only tested that each report from an earlier release gets its incident, in order, even if that
      start is cut short.
14. **Staff's actions leave the fleet alone.**
    - It's proved that saving an action changes no floor and no report.
15. **"Acknowledge all" takes only its own, and leaves a record.**
    - Every press checks, before it changes an incident, that it's new, is of the button's component, and
      has had no alarm since the latest that the button counted.
    - It's proved that each incident that a press changes is acknowledged, gains just one action with the
      press's author, time and note, gets that author as its handler, and is otherwise as it was.
    - It's only tested that the press finds all of its incidents, and that it has the caller's name, the
      server's time and the note that was typed.
16. **A file has just its filter's incidents.**
    - This is only tested. slow/many_incidents.sh tries it with 1,600,001 incidents, and is run by hand.

### The other checks

Every write checks that a device has at most 64 components. That's tested, but isn't proved.

**The script that keeps the dashboard and the incidents live is never run by a test.** src/live.tests
checks that the addresses, the element ids and the event's name that it uses match the server's, and
takes its steps for it. Its own logic, such as reconnecting or keeping a note that's being typed, isn't
checked.

src/model.tests compares the replies, the pages and both files with a plain list of what was reported,
refused or done to an incident, through power losses and changes of the clock. src/staff_model.tests
does the same for who can get in. "Reports aren't being saved" is only tested, in src/saving.tests, with
a full or failing disk. No test fills the memory and looks for it.
