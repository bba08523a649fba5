#!/bin/sh
# Totals that each cover a few records, in a large store or a long run. Each run takes seconds, and
# would take many minutes, or all of the memory, if a total were slowed by records or calls that it
# has nothing to do with.
set -eu

cat > scripts <<'END'
template post(who, n)
  read left = sum ledger[who, *]
  write ledger[who, n] = left
end
template push(n, oldest)
  read waiting = count queue[*]
  write queue[n] = waiting
  write queue[oldest] = none
end
template look()
  read entries = count log[*]
end
template note(n)
  write log[n] = true
end
END

# 100,000 calls, all open at once, each add up ten of a million records and add one.
awk 'BEGIN { for (n = 0; n < 1000000; n++) print "ledger[" int(n / 10) ", " n % 10 "] = 1" }' > records
awk 'BEGIN {
  for (n = 0; n < 100000; n++) print "s" n " begin post(" n ", 10)"
  for (n = 0; n < 100000; n++) print "s" n " commit"
}' > posts

"$PROGRAM" load db records > out
timeout 120 "$PROGRAM" compare db scripts posts > out
test "$(grep -c ' read sum ledger.* = 10$' out)" = 100000
test "$(grep -c ' touch sum ledger.* = 10$' out)" = 100000
timeout 120 "$PROGRAM" run db scripts posts > out
"$PROGRAM" dump db > out
test "$(grep -c ', 10] = 10$' out)" = 100000

# 100,000 records pass through a queue of ten.
: > nothing
"$PROGRAM" load small nothing > out
awk 'BEGIN { for (n = 0; n < 100000; n++) print "s run push(" n ", " n - 10 ")" }' > pushes
timeout 120 "$PROGRAM" run small scripts pushes > out
"$PROGRAM" dump small > out
test "$(grep -c '^queue.* = 10$' out)" = 10

# Each of 50,000 totals has to come before each of 50,000 writes.
awk 'BEGIN {
  for (n = 0; n < 50000; n++) print "r run look()"
  for (n = 0; n < 50000; n++) print "w run note(" n ")"
}' > notes
timeout 120 "$PROGRAM" run small scripts notes > out
grep -q '^Same as one at a time: r, r.2, ' out
