#!/bin/sh
# Runs the built server on real sockets and files, with the largest boot reports that it takes.
set -e

export ADMIN_NAME=admin ADMIN_PASSWORD=a-long-password
server= watcher=
trap 'kill $server $watcher 2>/dev/null || true' EXIT

fail() { echo "$1" >&2; exit 1; }
call() { curl -fsS --noproxy '*' --max-time 60 "$@"; }

# Waits up to 30 s for a file to have this many lines that match.
wait_for() {
  for _ in $(seq 300); do
    [ "$(grep -c "$2" "$1")" = "$3" ] && return
    sleep 0.1
  done
  fail "$1 doesn't have $3 of '$2'"
}

start() {
  : > output
  "$PROGRAM" > output 2>> log &
  server=$!
  wait_for output ready 1
}

# 64 components with names of 64 characters, each at 16 parts of 20 digits. $1 is the last digit.
largest_boot() {
  version="$(printf '18446744073709551615.%.0s' $(seq 15))1844674407370955161$1"
  printf '{"versions":{%s}}' "$(printf "\"%064d\":\"$version\"\n" $(seq 64) | paste -sd, -)"
}

enroll() { key=$(call -b cookies "$URL/devices" -H 'Accept: application/json' -d "id=$1" | sed 's/.*"key":"\([^"]*\)".*/\1/'); }
boot() { call "$URL/api/reports" -H "Authorization: Bearer $key" -H 'Content-Type: application/json' -d "@$1"; }

largest_boot 5 > newer
largest_boot 4 > older

start
call -c cookies "$URL/login" -d "name=$ADMIN_NAME&password=$ADMIN_PASSWORD"
device=$(printf '%064d' 1)
enroll "$device"
first_key=$key
boot newer > receipt
! grep -q '"rollback":true' receipt || fail "a first report was flagged"

# The floors are really on the disk.
kill -9 $server
wait $server 2>/dev/null || true
start

: > events
curl -sN --noproxy '*' --max-time 120 -b cookies "$URL/rollbacks/live" > events &
watcher=$!
wait_for events '^event: *changed' 1
boot older > receipt
wait_for events '^event: *changed' 2
for _ in $(seq 49); do boot older > receipt; done

[ "$(call -b cookies "$URL/rollbacks.csv" | wc -l)" -eq 3201 ] || fail "the CSV is incomplete"
for path in / /reports "/devices/$device" "/devices/$device/reports" "/components/$device"; do
  call -b cookies "$URL$path" > page
  grep -q '>Rollback</td>' page || fail "$path shows no rollback"
done

# Each component has an incident of 50 reports. The largest note is 500 characters of four bytes.
count() { call -b cookies "$URL$1" | grep -o "$2" | wc -l; }
[ "$(count /incidents '>new</td>')" -eq 50 ] || fail "the first page of incidents is incomplete"
[ "$(count /incidents.csv ',"*50"*,')" -eq 64 ] || fail "the file of incidents is incomplete"
: > incident_events
curl -sN --noproxy '*' --max-time 120 -b cookies "$URL/incidents/live" > incident_events &
watcher="$watcher $!"
wait_for incident_events '^event: *changed' 1
note=$(printf '%%F0%%9F%%93%%A1%.0s' $(seq 500))
call -b cookies "$URL/incidents/64/acknowledge" -d "seen=1&note=$note"
wait_for incident_events '^event: *changed' 2
boot newer > receipt
call -b cookies "$URL/incidents/64/close" -d "seen=50&note=$note"
[ "$(count /incidents/64 '>Rollback</td>')" -eq 50 ] || fail "an incident's reports are incomplete"
[ "$(count /incidents/64 "class='note'")" -eq 2 ] || fail "an incident's actions are incomplete"
[ "$(count "/devices/$device" "href='/incidents/")" -eq 63 ] || fail "a device's incidents are incomplete"

# One value may fill the body, and be nested all the way.
{ printf '{"versions":{"%064d":"1","deep":' 1; printf '[%.0s' $(seq 32700); printf ']%.0s' $(seq 32700); printf '}}'; } > deep
boot deep > receipt
grep -q '"rollback":true' receipt || fail "a deep value hid a rollback"

# More than a page of devices, each with 63 refused entries that fill a body and have to be escaped.
long=$(printf '&%.0s' $(seq 510))
printf '{"versions":{"radio":"1",%s}}' "$(printf "\"$long%d\":\"$long\"\n" $(seq 63) | paste -sd, -)" > odd
for n in $(seq 51); do
  enroll "odd-$n"
  boot odd > receipt
done

[ "$(count /refusals '<li>')" -eq 3150 ] || fail "the first page of refusals is incomplete"
[ "$(count /devices/odd-1 '<li>')" -eq 63 ] || fail "a device's refusals are incomplete"
[ "$(count / 'refused entries: 52<')" -eq 1 ] || fail "the dashboard miscounts the refusals"

# A body of the largest size is cut short. It's from the device with the most components, and from
# one whose row is already full.
head -c 65536 /dev/zero | tr '\0' '[' > cut_short
refuse() { [ "$(curl -s --noproxy '*' -o receipt -w '%{http_code}' "$URL/api/reports" -H "Authorization: Bearer $1" -d @cut_short)" = 400 ]; }
for sender in "$first_key" "$first_key" "$key"; do refuse "$sender" || fail "an unreadable boot didn't get 400"; done
[ "$(count /refusals '>unreadable<')" -eq 2 ] || fail "the first page lacks a boot that was refused whole"
[ "$(count /devices/odd-51 '<li>\|>unreadable<')" -eq 64 ] || fail "one kind of refusal replaced the other"
[ "$(count / 'refused entries: 52<')" -eq 1 ] || fail "the dashboard counts a device twice"
[ "$(count /incidents/2 'A later boot was refused')" -eq 1 ] || fail "an incident's page gives no warning"

# A bad build on 2,500 devices takes three batches to acknowledge. `post_each` makes a request to $1
# for each line that it reads, which is a header and a body.
post_each() {
  awk -F '|' -v url="$URL$1" -v more="$2" '
    NR > 1 { print "next" }
    { print "url " url "\nnoproxy *\nfail\nwrite-out \"\\n\"\n" more "\nheader " $1 "\ndata " $2 }
  ' | curl -sS --fail-early -K -
}

seq 2500 | sed 's/^/Accept:application\/json|id=bad-/' | post_each /devices 'cookie cookies' | cut -d'"' -f8 > keys
for version in 2.10 2.8; do
  sed "s/.*/\"Authorization: Bearer &\"|{\"versions\":{\"modem\":\"$version\"}}/" keys |
    post_each /api/reports 'header Content-Type:application/json' > receipt
done

call -b cookies "$URL/incidents?component=modem" > page
grep -q '>Acknowledge all 2500 new<' page || fail "the button miscounts a bad build"
seen=$(sed -n 's/.*name="seen" value="\([^"]*\)".*/\1/p' page)
call -b cookies "$URL/incidents/acknowledge" -d "component=modem&status=open&seen=$seen&note=$note"
kill -9 $server
wait $server 2>/dev/null || true
start
[ "$(count '/incidents.csv?component=modem' 'acknowledged.*admin')" -eq 2500 ] || fail "a press missed some incidents"
for number in 65 2564; do
  [ "$(count /incidents/$number "class='note'>$(printf '\360\237\223\241')")" -eq 1 ] || fail "a press lost its note"
done

kill $server
wait $server || fail "the server didn't stop cleanly"
