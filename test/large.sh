#!/bin/sh
# Runs each command on a large input: 200,000 records, 100,000 sessions, 500 templates, and one
# template of 400 steps.
set -eu

cat > bank <<'END'
template from_checking(customer)
  read checking = checking[customer]
  read savings = savings[customer]
  require checking + savings >= 100
  write checking[customer] = checking - 100
end
template from_savings(customer)
  read checking = checking[customer]
  read savings = savings[customer]
  require checking + savings >= 100
  write savings[customer] = savings - 100
end
END

awk 'BEGIN { for (n = 0; n < 100000; n++) print "checking[" n "] = 70\nsavings[" n "] = 80" }' > records

# All of the sessions are open at once, and each of 50,000 customers tries both withdrawals.
awk 'BEGIN {
  for (n = 0; n < 50000; n++) print "c" n " begin from_checking(" n ")\ns" n " begin from_savings(" n ")"
  for (n = 0; n < 50000; n++) print "c" n " commit\ns" n " commit"
}' > sessions

"$PROGRAM" load db records > out
"$PROGRAM" compare db bank sessions > out
grep -q '^No one-at-a-time order' out
"$PROGRAM" run db bank sessions --retry > out
"$PROGRAM" dump db > out
test "$(grep -c '^checking.* = -30$' out)" = 50000
test "$(grep -c '^savings.* = 80$' out)" = 100000

awk 'BEGIN {
  for (n = 0; n < 500; n++) {
    print "template t" n "(a, b)\nread v = x" n % 17 "[a]\nread w = x" n % 13 "[b]"
    print "write x" n % 11 "[a] = v\nend"
  }
  print "template long(k)"
  for (n = 0; n < 200; n++) print "read v" n " = y[k, " n "]\nwrite y[v" n ", k] = 1"
  print "end"
}' > many

code=0
"$PROGRAM" check many > out || code=$?
test "$code" = 1
"$PROGRAM" repair many > repaired
"$PROGRAM" check repaired > out

# Sparing either of the bank's tables moves the touch to the other.
for table in checking savings; do
  "$PROGRAM" load "$table.db" records > out
  "$PROGRAM" run --spare "$table" "$table.db" bank sessions > out
  test "$(grep -c " touch " out)" = 50000
  test "$(grep -c " read $table" out)" = 100000
  test "$(grep -c ' committed$' out)" = 50000
done

# The long template can't do without its touches, so each of them has a warning.
"$PROGRAM" repair many --spare y --spare x1 > repaired 2> warnings
test "$(grep -c '^touch .* = y\[' repaired)" = "$(grep -c '^unskew: long touches y\[' warnings)"
grep -q '^unskew: long touches' warnings
"$PROGRAM" check repaired > out
