#!/bin/sh
# Runs the built recorder on the real kernel, with real signals and a real socket.
set -eu

recorder=
trap '[ -z "$recorder" ] || kill -9 "$recorder"' EXIT

expect_line() {
  grep -qE -- "$2" "$1" || { echo "expected '$2' in: $(cat "$1")"; exit 1; }
}

start_recorder() {
  : > messages
  "$PROGRAM" record log 2> messages &
  recorder=$!
  for _ in $(seq 300); do
    if [ -s messages ]; then break; fi
    sleep 0.1
  done
  expect_line messages "recording startup $1"
}

start_recorder 1
expect_line log/000001.log "$(cat /proc/sys/kernel/random/boot_id)"
"$PROGRAM" drive log > out
expect_line out '^saved 1\.[0-9]+$'
sleep 2

clients=
for i in $(seq 20); do
  "$PROGRAM" rest log > "reply.$i" &
  clients="$clients $!"
done
for client in $clients; do wait "$client"; done
[ "$(sort -u reply.* | wc -l)" = 20 ]

# The recorder dies partway through a line.
kill -9 "$recorder"
wait "$recorder" 2> /dev/null || true
recorder=
[ "$(grep -c '"rest"' log/000001.log)" = 20 ]
printf '0badf00d {"startup":1,"num' >> log/000001.log
cp log/000001.log before

if "$PROGRAM" rest log 2> err; then echo "a dead recorder saved an entry"; exit 1; fi
expect_line err 'not saved'
"$PROGRAM" report log > out
expect_line out 'no clock reading can date'

# This is the same boot, so one reading dates the first startup too.
start_recorder 2
"$PROGRAM" clock log 2031-07-01T03:30:00Z > out
kill "$recorder"
wait "$recorder"
recorder=
expect_line log/000002.log '"stop"'
cmp before log/000001.log

"$PROGRAM" timeline log > out
expect_line out '2031-07-01 03:[0-9:]+ UTC  2031-07-01 03:[0-9:]+ UTC  driving'
expect_line out 'unknown \(recorder off\)'
"$PROGRAM" report log > out
expect_line out '^2031-07-01  0:00:(0[1-9]|[1-5][0-9]) to '

if [ -e /usr/share/zoneinfo/America/Chicago ]; then
  "$PROGRAM" report log --zone America/Chicago > out
  expect_line out '^2031-06-30 '
fi

# A recorder whose socket is replaced by another vouches for no more time.
start_recorder 3
"$PROGRAM" rest log > out
cp log/000003.log before
rm log/recorder.sock
python3 -c 'import socket; socket.socket(socket.AF_UNIX).bind("log/recorder.sock")'
kill "$recorder"
status=0
wait "$recorder" || status=$?
recorder=
[ "$status" = 1 ]
expect_line messages 'socket was removed'
cmp before log/000003.log
