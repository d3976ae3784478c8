#!/bin/sh
# Tests the output and exit codes of the built program, $PROGRAM. It runs in an empty folder.
set -eu

# Runs a command, saves what it prints in the files out and err, and checks its exit code.
expect_exit() {
  expected_code=$1
  shift
  code=0
  "$@" > out 2> err || code=$?
  if [ "$code" != "$expected_code" ]; then
    echo "$*: expected exit code $expected_code, but got $code: $(cat err)"
    exit 1
  fi
}

expect_text() {
  grep -qF -- "$2" "$1" || { echo "expected '$2' in $1, but got: $(cat "$1")"; exit 1; }
}

# Trusts whoever owns the folders above this one, so that only what's made here is judged.
trusted="-u $(id -u)"
above=$(pwd -P)
while [ "$above" != / ]; do
  trusted="$trusted -u $(stat -c %u "$above")"
  if [ "$(stat -c %g "$above")" != "$(id -g)" ]; then
    trusted="$trusted -g $(stat -c %g "$above")"
  fi
  above=$(dirname "$above")
done
audit() { "$PROGRAM" $trusted "$@"; }

umask 022
mkdir -p srv/jobs cron
touch srv/jobs/backup
ln -s ../srv/jobs/backup cron/backup

expect_exit 0 audit cron/backup
expect_text out 'rests on modes and owners alone'

chmod 777 srv
expect_exit 1 audit cron/backup
expect_text out "srv (mode 0777,"
chmod 1777 srv
expect_exit 0 audit cron/backup

# The proposed commands work as they're printed, whatever the names, and run nothing else.
odd=$(printf 'odd\n\377\\'"'"'; touch injected; ')
mkdir -m 2777 "$odd" "it's \$(touch injected)"
ln -s "../$odd/../it's \$(touch injected)" cron/odd
# The second folder's command is held back until the first has been closed.
for expected in 'Protects 2 paths' 'Protects 1 path,'; do
  expect_exit 1 audit cron/odd "$odd"
  expect_text out "1. $expected"
  grep '^ *chmod ' out > commands
  sh commands 2> err || true  # A plain sh may not know $'...', but it mustn't be fooled by it.
  bash -e commands
  test ! -e injected
done
test "$(stat -c %a "$odd")" = 2755
expect_exit 0 audit cron/odd "$odd"

# A relative path is judged by way of the working folder, whatever its name, and unless it's gone.
chmod 777 "$odd"
mkdir "$odd/inner" gone
(cd "$odd/inner" && expect_exit 1 audit . && expect_text out 'odd\012\377')
code=0
(cd gone && rmdir ../gone && audit .) > out || code=$?
test "$code" = 3
expect_text out 'not inspected: .'

# Linux accepts this relative path, though it's too long to put after the working folder's.
expect_exit 0 audit "$(printf 'cron/../%.0s' $(seq 510))cron/backup"

# A path's length is counted in bytes as it's spelled, whether or not they're UTF-8.
mkdir "$(printf '\377')"
long=$(printf '\377/../%.0s' $(seq 818))cron/
expect_exit 0 audit "$long"
expect_exit 3 audit "$long/"
expect_text out 'longer than the 4,095 bytes'

# A pipe isn't opened, which would hang.
mkfifo cron/pipe
expect_exit 0 audit cron/pipe

# A shared pipe or socket gets advice alone, since a chmod would lock out its clients.
python3 -c 'import socket; socket.socket(socket.AF_UNIX).bind("cron/socket")'
for kind in pipe socket; do
  chmod 666 cron/$kind
  expect_exit 1 audit cron/$kind
  if grep chmod out; then exit 1; fi
  expect_text out "weakness: $kind /"
  expect_text out '    Anyone can write to it. Use a protected file instead.'
done

# Where a link in /proc leads depends on who follows it.
expect_exit 3 audit /proc/self/cwd/cron/backup

# A link's target can't forge a line.
ln -s "$(printf 'x\nSAFE forged\377')" cron/forged
expect_exit 3 audit cron/forged
expect_text out 'x\012SAFE forged\377'

expect_exit 0 "$PROGRAM" --help
expect_text out usage
