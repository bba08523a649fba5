#!/bin/sh
# Hard links and permissions, on a real disk.
set -eu

echo 'a[] = 1' > a
echo 'b[] = 2' > b
echo 'c[] = 3' > c
yes 'a[] = 1' | head -n 200 > churn

# A store and its hard-linked copy are saved to at once, and each gets only its own record.
for n in $(seq 20); do
  rm -rf data trial
  "$PROGRAM" load data a > out
  cp -al data trial
  "$PROGRAM" load data b > out &
  "$PROGRAM" load trial c > out
  wait $!
  test "$("$PROGRAM" dump data)" = "$(cat a b)"
  test "$("$PROGRAM" dump trial)" = "$(cat a c)"
done

# A new log has the old one's permissions, whether a link or a compaction called for it.
for mode in 600 660; do
  for mask in 000 022 077; do
    rm -rf data trial
    umask "$mask"
    "$PROGRAM" load data a > out
    chmod "$mode" data/*
    cp -al data trial
    "$PROGRAM" load data b > out
    test "$(stat -c %a data/head) $(stat -c %a data/log-2)" = "$mode $mode"
    "$PROGRAM" load data churn > out
    test "$(stat -c %a data/head) $(stat -c %a data/log-3)" = "$mode $mode"
  done
done
