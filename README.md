# Rollback Floor Tracker

Devices report the security version of each firmware component after every boot. This service
remembers the highest that each device has reported for each component, its *floor*, and flags any
lower report as a rollback, even when it meets the fleet baseline. Staff browse the fleet, see
rollbacks arrive live, set baselines, work through the incidents that rollbacks make, and download
both.

## Running it

    stet build
    ADMIN_NAME=admin ADMIN_PASSWORD=a-long-password tmp/main

Then log in at http://127.0.0.1:8080. `HOST` and `PORT` say where it listens, and `DATA` is the
folder for its data, `data` by default. When you deploy it, list its names in `HOSTS`, put it behind
a proxy that does TLS, and set `STET_BEHIND_PROXY=https`.

| Page | What's there |
|-|-|
| `/` | The rollbacks, newest first. New ones appear without a reload |
| `/rollbacks.csv` | All of them, for the incident desk, each with its incident's number |
| `/incidents` | The incidents, most urgent first. Its first page updates without a reload. Acknowledge all of one component's new ones |
| `/incidents/N` | One incident's facts, reports and actions. Acknowledge or close it |
| `/incidents.csv` | The incidents, in order of number |
| `/refusals` | Each device's latest boot with refused entries, newest first |
| `/devices` | Each device's floors, reports and unclosed incidents. Enroll a device, and replace or revoke its key |
| `/components` | Each component's devices and reports. Set its baseline |
| `/reports` | Every report |
| `/account`, `/staff` | Change your password. An admin adds and removes staff, and removes other admins |

To replace an admin, restart with a new `ADMIN_NAME` and `ADMIN_PASSWORD`, log in as them, and remove
the old one on the Staff page.

Data from before there were incidents gets them at its first start, before any request is answered.
That takes about 15 s for each million reports, and if it's cut short, the next start goes on from
there. An earlier release can't open the data afterward, so back it up first.

## Reporting

A device gets its key when it's enrolled, on the Devices page or by a script:

    curl -c cookies 127.0.0.1:8080/login -d 'name=admin&password=a-long-password'
    KEY=$(curl -s -b cookies 127.0.0.1:8080/devices -d id=SN-1 -H 'Accept: application/json' | cut -d'"' -f8)
    curl -b cookies 127.0.0.1:8080/baselines -d 'component=radio&baseline=2.5'

The key outlasts whoever issued it, and others may have copied it too. Removing a person doesn't shut
a copy out. Only replacing or revoking the key does, on the device's page.

A device sends its versions, as strings, after each boot:

    curl 127.0.0.1:8080/api/reports -H "Authorization: Bearer $KEY" \
      --json '{"versions": {"boot-loader": "1.4", "radio": "2.10", "main-image": "7"}}'
    curl 127.0.0.1:8080/api/reports -H "Authorization: Bearer $KEY" --json '{"versions": {"radio": "2.9"}}'

The reply is a 201 with a report for each component. The second one above meets the baseline, and is
still a rollback:

    {"device":"SN-1","reports":[{"id":"…","component":"radio","version":"2.9","floor":"2.10",
      "rollback":true,"baseline":"2.5","meets_baseline":true}]}

### Refused entries

Each entry of `versions` stands alone, and fields beside `versions` are ignored. An entry is refused
for the first of these that applies. It then makes no report or component, and moves no floor.

| Reason | When |
|-|-|
| `bad_name` | Its name isn't 1 to 64 lower-case letters, digits or any of `-_.:`, starting with a letter or a digit |
| `bad_version` | Its value isn't a string of 1 to 16 whole numbers with dots between them |
| `too_many_components` | It's new to the device, and the boot's valid new components would take that past 64 |

The other entries are judged and saved, and the reply is still a 201. If none is accepted, it's 400,
or 409 when every reason is `too_many_components`. Each of those replies lists the refused entries
in the order that they were sent:

    "refused":[{"component":"main-image","reason":"bad_version"}]

Each device's latest boot that had a refused entry is kept, even if it was a retry or nothing in it
was accepted. The device's page and `/refusals` show its time and those entries, with names and
values cut to 64 characters. A later clean boot doesn't clear it. Refusals aren't rollbacks, and stay
out of the CSV.

**A boot is refused whole,** so that none of it is judged and staff see nothing, if:
- its key is wrong (401).
- the device is over its limit of boots (429). It may send 600 at once and 600 more each hour.
  Retries count, and so do boots with refused entries.
- its body is over 64 KiB (413).
- its body isn't JSON, repeats a name, or has no `versions` object of 1 to 64 entries (400).

### Retries

A device that retries should send an `Idempotency-Key` header, with a new value for each boot, such
as 16 random bytes in hex. A boot is a retry if, for each of its accepted entries, the component's
latest report has the same version, came under the same value and is less than a day old. It then
gets the same reports again, and they aren't saved twice.

Any other boot is judged and saved, even under a value that has been used. So a rollback that brings
back an old boot counter is still flagged. So is a retry that arrives after a later boot has raised
the floor, since nothing tells the two apart.

## Incidents

An incident is one row for a rollback that the desk has to deal with, however often the device boots.
A flagged report joins the unclosed incident of its device and component, or else opens one. They're
numbered from 1, and a boot's entries count in the order that they were sent. Retries, refused
entries and baselines have no say.

- Its status is `new`, `acknowledged` or `closed`.
- It's *recovered* while the device's latest report of that component isn't flagged. That never
  changes its status.
- A flagged report is an *alarm* if it opens the incident, is lower than every version in it, or
  comes while it's recovered. An alarm makes it `new`, and any other report leaves its status alone.
- Once it's closed it stays as it was, recovered or not, and the next rollback opens another.

The list has the new ones first, then the acknowledged and then the closed, each by latest alarm,
newest first. An incident's floor is the one at its latest flagged report, and its lowest version is
the first among equals. The list and its file take two filters. `component` is an exact name, or blank
for all. `status` is one of the three, `all`, or by default `open`, which means unclosed. Any other
gets 400.

An incident's page posts to `/incidents/N/acknowledge` or `/incidents/N/close`. `seen` is how many
flagged reports it had when the page was shown:

    curl -b cookies 127.0.0.1:8080/incidents/1/acknowledge -d 'seen=1&note=asked+the+depot'

Success is a 303 back to that page, and makes the caller its *handler*. The action is kept with its
time, note and author's name, even after that person is removed. Otherwise nothing changes, and the
reply is the first of these that applies:

| Status | When |
|-|-|
| 404 | There's no such incident |
| 400 | `seen` isn't from 1 to its count of reports, the note is over 500 characters, or it's being closed with a blank note |
| 409 | It's closed, a report after the first `seen` was an alarm, or it's being closed while it isn't recovered and the device's key isn't revoked |

### Acknowledging a bad build

Filter the list to one component, with the status `open`, `new` or `all`. If that component has new
incidents, the first page has a button, "Acknowledge all N new", with a note that may be left empty.
A live update keeps N right, and leaves the note alone.

Pressing it acknowledges each of them, on every page, as if from its own. One that someone has
acknowledged or closed meanwhile is left as it is. **One that opened or had an alarm after the button
was last updated stays new,** since you haven't seen that, and the list then has a button for it.
Either way you get a 303 back to the list, with the same filters. A note of over 500 characters gets
400, and nothing changes. Closing is done one incident at a time.

## What's proved, and what's tested

The proofs take Stet's storage and server libraries on trust. The numbers are the rules in NOTES.md.

| Rule | Proved | Where the proof stops, and tests take over |
|-|-|-|
| 1 | No route can lower a floor, forget one, or move one without a new report of that device's component. A version reads back the same from the text that it's stored as | That the files survive crashes, power losses and full disks |
| 2 | Each saved report is flagged exactly when it's below its device's floor, and otherwise sets that floor. Over any series of reports, that flags just those that are below some earlier one. The reply that's made for a boot has each component's saved version, floor and verdicts. A boot is taken for a retry only if its versions are already the device's latest | Reading the request's JSON, passing on its device and versions, and writing the reply's JSON. That a valid request is accepted. The rest of what makes a retry |
| 3 | A text is read as a version exactly when it's 1 to 16 whole numbers below 2^64 with dots between them, and its parts are those numbers. Versions compare part by part, with a missing part as zero | That requests and forms are read with that function |
| 4 | Whether a report is flagged depends only on its version and the floor. Whether it meets the baseline depends only on its version and its component's baseline at the time | That the baseline which staff type is the one that's saved |
| 5 | Saving a boot stores each version that it's given, with the server's time. No route can change a report, or remove a report, a device or a component. A report is put in the index that the dashboard and the CSV read exactly when it's flagged. Its id comes from the store, which promises that later ids sort last | That they really do sort last after the clock is set back. Reading the index, and all that the dashboard, its stream and the CSV show. That a busy server saves a report whose device has hung up |
| 6 | Every route needs a member of staff, except logging in, the stylesheet, the script, the health check and `POST /api/reports`, which needs a credential | Who is signed in, and as what. That the credential has to be a device's key. That no reply tells a guest or another device that a device exists or has rolled back |
| 7 | What's stored for a device's component has the version and the time of its latest report | What the pages show of that, and their counts |
| 8 | No route makes a key or an account, gives a role, or gets the permission that removing an admin takes, until the library has confirmed a password or a login in the last ten minutes | That it's the caller's own, and that the right password is accepted |
| 9 | Whatever a boot's other entries are, a valid one that's below its floor is saved as a new report and flagged, unless it repeats the component's latest report under the same idempotency key | Reading the entries from the body, and which bodies are refused whole |
| 10 | Each entry either ends up as its component's latest version, or has its name and value kept as refused. Each one that the reply calls refused is kept, and moves no floor. A boot with no refusals leaves the earlier ones, and no route can remove or empty them. They have the server's time, and are put in the index that `/refusals` reads | Which reason an entry gets, that a valid new component is accepted if there's room, and the reply's status. That refusals are saved along with a 400 or a 409, and survive a restart. All that the pages show |
| 12 | A flagged report makes its incident new if it opens it, is below its lowest version or comes while it's recovered, and otherwise leaves its status alone. Any other report only marks it recovered. No route can take an incident out of `new` without saving an action whose `seen` covers its latest alarm. An action is taken exactly when the incident is unclosed, `seen` is from that alarm to its count of reports, and a close has a note and a recovery or a revoked key. Its author is then the handler, and a refused one changes nothing | That the page sends the count that it showed. Reading the form, the author's name, and which status a refusal gets. All that the lists, the pages and the file show, their order and filters, and the live stream |
| 13 | No route can save a flagged report without putting it in an unclosed incident of its device and component, put any other report in one, or move or drop one afterward. None can remove an incident or change an action, or give a closed incident another report, another action or any other change | That every report from an earlier release gets its incident, in order, even if that start is cut short. That it all survives a restart |
| 14 | No change that saves an action also changes a floor or a report | |
| 15 | Each batch of a press changes only new incidents of the component that it's given, whose latest alarm is no later than the one that it's given. That holds because each is checked on every call, before it's changed | Finding them, and that none is missed. When the button is shown, its number, and that its form sends the component and the latest alarm that it counted. That last is how rule 12 holds for a press |
| 16 | Each incident that a batch changes becomes acknowledged, and gains just one action, with the author, time and note that the batch is given. That author is its handler, and nothing else about it changes | That those are the caller's name, the server's time and the note that was typed. What the pages show, and that it survives a restart |

**Checked on every write, and tested, but not proved:** only a device's own key reports for it, only
staff change a baseline or act on an incident, a device has at most 64 components, and an admin is
still one after their own change. That last check is how rule 11 holds, since only an admin can remove
one. Tests cover who may remove whom, and two admins removing each other at once.

**The script that keeps the dashboard and the incidents live is never run by a test.** src/live.tests
checks that the addresses, the element ids and the event's name that it uses match the server's, and
takes its steps for it. Its own logic, such as reconnecting or keeping a note that's being typed, isn't
checked.

src/model.tests compares the replies, the pages and both files with a plain list of what was reported,
refused or done to an incident, through power losses and changes of the clock. src/staff_model.tests
does the same for who can get in.
