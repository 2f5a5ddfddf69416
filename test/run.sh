#!/bin/sh
# Tests the output and exit codes of the built program, $PROGRAM. It runs in an empty folder.
set -eu

# Runs a command, saves what it prints in the files out and err, and checks its exit code.
expect_exit() {
  expected_code=$1
  shift
  code=0
  "$@" > out 2> err || code=$?
  if [ "$code" != "$expected_code" ]; then
    echo "$*: expected exit code $expected_code, but got $code: $(cat err)"
    exit 1
  fi
}

expect_text() {
  grep -qF -- "$2" "$1" || { echo "expected '$2' in $1, but got: $(cat "$1")"; exit 1; }
}

echo 'bench: step 0.1 g capacity 2000 g' > studio
printf 'yellow: 2 within 1%%\nred: 1 within 1%%\n' > orange

expect_exit 0 "$PROGRAM" plan orange --balances studio --batch 100
expect_text out 'red     33.3 g  on bench'

expect_exit 1 "$PROGRAM" plan orange --balances studio --batch 1
expect_text err 'pass --max 1.2'

expect_exit 2 "$PROGRAM" plan missing --balances studio --batch 100
expect_text err 'no such file or folder'

expect_exit 0 "$PROGRAM" --help
expect_text out usage

printf 'yellow: 60\nred: 45\n' > poured
expect_exit 0 "$PROGRAM" rescue orange poured --balances studio --batch 90
expect_text out 'yellow  30 g  on bench'

# A sheet that can't be written isn't reported as a success.
if [ -w /dev/full ]; then
  expect_exit 3 sh -c '"$0" plan orange --balances studio --batch 100 > /dev/full' "$PROGRAM"
  expect_text err 'the sheet is incomplete'
fi

# The extremes: a tonne, in steps of a microgram, with 200 ingredients.
printf 'micro: step 0.000001 capacity 0.000001\nfloor: step 1 capacity 1000000\n' > extremes
echo 'base: 900000.000001 within 1% base' > many
for n in $(seq 199); do echo "ink $n: 0.000$n within 0.01%"; done >> many
expect_exit 0 "$PROGRAM" plan many --balances extremes --batch 1000000
expect_text out 'That makes 1000000 g'

# The same, rescued from a cup of each ink, in a file whose lines end in carriage returns.
for n in $(seq 199); do printf '[cup %s]\rink %s: 1\rbase: 9\r' "$n" "$n"; done > cups
expect_exit 2 "$PROGRAM" rescue many cups --balances extremes --batch 100
expect_text err 'cups:595: [cup 199] is read as a cup'
printf '[pot]\r' >> cups
expect_exit 0 "$PROGRAM" rescue many cups --balances extremes --batch 100
expect_text out 'That makes 100 g'

# The longest search, where no total up to a tonne works.
sed 's/ base$//; s/0.01%/0%/' many > impossible
expect_exit 1 "$PROGRAM" plan impossible --balances extremes --batch 0.000001
expect_text err 'found no way'

# The extremes again, with errors: 199 new cups, and then a rescue that has drawn on 199.
printf 'fine: step 0.01 capacity 300 error 0.005\nbench: step 1 capacity 3000 error 1\n' > real
sed 's/0.01%/2%/; s/900000.000001/90/' many > loose
expect_exit 0 "$PROGRAM" plan loose --balances real --batch 1000
expect_text out 'That makes 1000 g'
for n in $(seq 199); do
  printf '[cup %s]\nink %s: 1 on fine\nbase: 99 on fine\n[pot]\ncup %s: 0.01 on fine\n' "$n" "$n" "$n"
done > drawn
expect_exit 0 "$PROGRAM" rescue loose drawn --balances real --batch 5000
expect_text out 'That makes 5000 g'

# Each ink's 0.05 g takes a dose from both of its cups, which only the search of all doses finds.
{ echo 'base: 19801 within 1% base'; for n in $(seq 199); do echo "ink $n: 1 within 2%"; done; } > even
for n in $(seq 199); do
  printf '[%s %s]\nink %s: 0.04 on fine\nbase: 0.36 on fine\n' left "$n" "$n" right "$n" "$n"
done > halves
echo '[pot]' >> halves
echo 'fine: step 0.1 capacity 3000 error 0.0001' > slight
expect_exit 0 "$PROGRAM" rescue even halves --balances slight --batch 1000
expect_text out 'That makes 1000 g'
if grep '^Make ' out; then echo 'expected no new cup'; exit 1; fi

# The 199 new cups under a limit: where some have to change, and where the batch has to grow.
sed 's/ error.*//' real > exact
expect_exit 0 "$PROGRAM" plan loose --balances exact --batch 100 --cup 30
expect_text out 'That makes 100 g'
expect_exit 1 "$PROGRAM" plan loose --balances real --batch 1000 --cup 1
expect_text err 'pass --max 274600.'
expect_text err 'The cups were limited to 1 g.'
expect_exit 0 "$PROGRAM" plan loose --balances real --batch 1000 --cup 1 --max 274600
expect_text out 'That makes 274600 g'

# A tonne in steps of a microgram, and the longest search, with errors.
printf 'micro: step 0.000001 capacity 1 error 0.000001\nfloor: step 1 capacity 1000000 error 1\n' > rough
expect_exit 0 "$PROGRAM" plan many --balances rough --batch 1000000
expect_text out 'That makes 1000000 g'
expect_exit 1 "$PROGRAM" plan impossible --balances rough --batch 0.000001
expect_text err 'errors were counted'

# A million million loads on the roughest balance there can be.
echo 'worst: step 0.000001 capacity 1000000 error 999999' > worst
echo 'red: 1000000000000 x 0.000001 on worst' > specks
expect_exit 1 "$PROGRAM" rescue orange specks --balances worst --batch 1
expect_text err 'found no way'

# Errors that are most of a load, where each load that's added to allow for them needs another.
echo 'speck: step 0.000007 capacity 0.001 error 0.000999' > speck
printf 'a: 1 within 99.99%%\nb: 1 within 99.99%%\n' > lax
echo 'b: 1000 x 0.001 on speck' > specks
expect_exit 1 "$PROGRAM" rescue lax specks --balances speck --batch 1
expect_text err 'found no way'
