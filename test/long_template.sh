#!/bin/sh
# Templates have no loops, so one that books each day of a year has 1,460 steps. Checking it takes
# seconds.
set -eu

awk 'BEGIN {
  print "template book(first)"
  for (n = 0; n < 365; n++) {
    print "let day" n " = first + " n
    print "read free" n " = free[day" n "]\nread price" n " = price[day" n "]"
    print "write free[day" n "] = free" n " - 1"
  }
  print "end\ntemplate reprice(day)\nread free = free[day]\nwrite price[day] = 100 - free\nend"
}' > year

timeout 60 "$PROGRAM" repair year > repaired
test "$(grep -c '^touch' repaired)" = 1
timeout 60 "$PROGRAM" check repaired > out
