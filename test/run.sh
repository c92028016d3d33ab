#!/bin/sh
# Tests the output and exit codes of the built program, $PROGRAM. It runs in an empty folder.
set -eu

# Runs a command, saves what it prints in the files out and err, and checks its exit code.
expect_exit() {
  expected_code=$1
  shift
  code=0
  "$@" > out 2> err || code=$?
  if [ "$code" != "$expected_code" ]; then
    echo "$*: expected exit code $expected_code, but got $code: $(cat err)"
    exit 1
  fi
}

expect_text() {
  grep -qF -- "$2" "$1" || { echo "expected '$2' in $1, but got: $(cat "$1")"; exit 1; }
}

printf 'node,email\nN1,ann@x.example\n' > roster.csv
cat > day.log <<END
2027-01-06T08:00:00Z N1 00:1a:2b:3c:4d:5e 31/32 lost 17
2027-01-06T09:00:00Z N1 001A.2B3C.4D5E 30/32 lost 18
END
set -- "$PROGRAM" --roster roster.csv --from noc@x.example --now 2027-01-06T23:00:00Z

expect_exit 0 "$@" --dry-run out.mbox day.log
expect_text out.mbox 'To: ann@x.example'
expect_text out.mbox '00:1a:2b:3c:4d:5e  30/32  for 15h 00m  lost 17, 18'

# A log may be a pipe, such as a compressed one that's being unpacked.
sed s/N1/N9/ day.log | expect_exit 1 "$@" --dry-run out.mbox /dev/stdin
expect_text err 'node N9 is in the logs but not in the roster'

# A pipe looks finished even if its writer died.
head -c 54 day.log | expect_exit 1 "$@" --dry-run out.mbox /dev/stdin
expect_text err '/dev/stdin may be cut off'
expect_text out.mbox '31/32  for at least 15h 00m  lost 1 unnamed channel'

expect_exit 101 sh -c '"$@" > /dev/full' sh "$@" --dry-run full.mbox day.log
expect_text full.mbox 'To: ann@x.example'

# The state file can't be the mailbox under another name, even one that leads to nothing yet.
ln -s plant.state link
expect_exit 2 "$@" --state plant.state --dry-run link day.log
expect_text err 'plant.state is also the mailbox'
expect_exit 2 "$@" --state link --save --dry-run "$PWD/plant.state" day.log
expect_text err 'link is also the mailbox'
test ! -e plant.state

expect_exit 1 "$@" --state link --save --dry-run out.mbox day.log
ln plant.state hard-link
expect_exit 2 "$@" --state plant.state --save --dry-run hard-link day.log
expect_text err 'plant.state is also the mailbox'

expect_exit 2 "$@" --dry-run out.mbox missing.log
expect_text err 'no such file or folder'

expect_exit 0 "$PROGRAM" --help
expect_text out usage
