#!/bin/sh
# Templates have no loops, so one that books each day of a year has 1,460 steps. Checking it takes
# seconds, whichever way its reads come to be safe.
set -eu

# Takes what follows each day's write, the last step, and how many touches are needed.
try_year() {
  awk -v condition="$1" -v last="$2" 'BEGIN {
    print "template book(first)"
    for (n = 0; n < 365; n++) {
      print "let day" n " = first + " n
      print "read free" n " = free[day" n "]\nread price" n " = price[day" n "]"
      print "write free[day" n "] = free" n " - 1 " condition
    }
    print last "\nend"
    print "template reprice(day)\nread free = free[day]\nwrite price[day] = 100 - free\nend"
  }' > year

  timeout 60 "$PROGRAM" repair year > repaired
  test "$(grep -c '^touch' repaired)" = "$3"
  timeout 60 "$PROGRAM" check repaired > out
}

# Each read of `free` is covered by its own write, by a write that every run makes, or by a touch.
try_year '' '' 1
try_year 'when first > 0' 'write latest[] = first' 1
try_year 'when first > 0' '' 366

# A total beside the days, or one for each day, doesn't make it much slower.
try_totals() {
  awk -v first="$1" -v each="$2" 'BEGIN {
    print "template book(first, who)\n" first
    for (n = 0; n < 365; n++) {
      print "let day" n " = first + " n
      print "read taken" n " = " sprintf(each, "day" n)
      print "write booked[day" n ", who] = true"
    }
    print "end"
  }' > year

  timeout 60 "$PROGRAM" repair year > repaired
  test "$(grep -c '^touch' repaired)" = "$3"
  timeout 60 "$PROGRAM" check repaired > out
}

try_totals 'read all = count booked[*, who]' 'booked[%s, who]' 1
try_totals '' 'count booked[%s, *]' 365
