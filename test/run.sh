#!/bin/sh
# Tests the output and exit codes of the built program, $PROGRAM. It runs in an empty folder.
set -eu

# Runs a command, saves what it prints in the files out and err, and checks its exit code.
expect_exit() {
  expected_code=$1
  shift
  code=0
  "$@" > out 2> err || code=$?
  if [ "$code" != "$expected_code" ]; then
    echo "$*: expected exit code $expected_code, but got $code: $(cat err)"
    exit 1
  fi
}

expect_text() {
  grep -qF -- "$2" "$1" || { echo "expected '$2' in $1, but got: $(cat "$1")"; exit 1; }
}

printf 'invoice,buyer,lot,amount\nA,ann,1,100\nB,ann,2,77\n' > invoices
printf 'payment,buyer,amount\nP,ann,152\n' > payments
printf 'amount\n25\n' > fees
expect_exit 0 "$PROGRAM" invoices payments --fees fees
expect_text out 'RELEASE: 2 lots'

expect_exit 1 "$PROGRAM" invoices fees
expect_text err 'there is no payment column'

expect_exit 2 "$PROGRAM" invoices missing
expect_text err 'no such file or folder'

: > record
ln record other
ln -s other link
for name in record other link; do
  expect_exit 3 "$PROGRAM" invoices payments --fees fees --record "$name" --save
  expect_text err 'several hard links'
  [ -z "$(cat out record other)" ] || { echo "a save by $name printed or wrote something"; exit 1; }
done

if [ -w /dev/full ]; then
  expect_exit 3 sh -c '"$PROGRAM" invoices payments > /dev/full'
  expect_text err 'the report is incomplete'
fi

expect_exit 0 "$PROGRAM" --help
expect_text out usage
