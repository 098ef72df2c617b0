#!/bin/sh
# Downloads filtered files of 1,600,001 incidents from the built server. This takes minutes, so the
# gate doesn't run it: stet build && slow/many_incidents.sh tmp/main
set -e

program=$(realpath "$1")
export PORT=${PORT:-8080} ADMIN_NAME=admin ADMIN_PASSWORD=a-long-password
URL=http://127.0.0.1:$PORT
folder=$(mktemp -d)
cd "$folder"
"$program" > output 2> log &
server=$!
trap 'kill $server; wait $server; rm -r "$folder"' EXIT

fail() { echo "$1" >&2; exit 1; }
call() { curl -fsS --noproxy '*' --max-time 120 "$@"; }

# Makes a request for each line that it reads, which is a path, a header and a body.
post_each() {
  awk -F '|' -v url="$URL" -v more="$1" '
    NR > 1 { print "next" }
    { print "url " url $1 "\nnoproxy *\nfail\nwrite-out \"\\n\"\n" more "\nheader " $2 "\ndata " $3 }
  ' | curl -sS --fail-early -K -
}

as_staff() { post_each 'cookie cookies'; }
enroll_each() { sed 's/^/\/devices|Accept:application\/json|id=/' | as_staff | cut -d'"' -f8; }

# The device with each key in the file $1 sends the entries $2.
boot_each() {
  sed "s/.*/\/api\/reports|\"Authorization: Bearer &\"|{\"versions\":{$2}}/" "$1" | post_each > /dev/null
}

# The file for the query $1 has just the incidents that are listed in `expected`, five times running.
check() {
  for _ in 1 2 3 4 5; do
    call -b cookies "$URL/incidents.csv?$1" > file || fail "the file for '$1' didn't come whole"
    head -1 file | grep -q 'incident,status,' || fail "the file for '$1' has no headings"
    tail -n +2 file | cut -d, -f1 | tr -d '"' | cmp -s - expected || fail "the file for '$1' has the wrong rows"
  done
}

call -c cookies --retry 30 --retry-delay 1 --retry-connrefused "$URL/login" \
  -d "name=$ADMIN_NAME&password=$ADMIN_PASSWORD" 2> /dev/null
echo M-1 | enroll_each > modem_key
seq -f 'SN-%.0f' 25000 | enroll_each > keys
for version in 3 2; do boot_each modem_key "\"modem\":\"$version\""; done
for version in 2.10 2.8; do boot_each keys "$(seq -s, -f "\"c%.0f\":\"$version\"" 64)"; done

echo 1 > expected
check component=modem
: > expected
check status=closed
check 'component=c1&status=closed'

{ seq 2500; echo 1600001; } > expected
sed 's/.*/\/incidents\/&\/acknowledge|Accept:text\/html|seen=1/' expected | as_staff > /dev/null
check status=acknowledged
seq -f %.0f 1600001 > expected
check status=open
echo "Every file came whole."
