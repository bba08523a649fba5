#!/bin/sh
# Days of 10,000 calls that each total a table of 100,000 records. A day takes under a second, and
# would take minutes if each call looked at every record.
set -eu

cat > any_total <<'END'
template sell(p)
  read n = TOTAL sale[*]
  write sale[n] = p
end
template amend(id, p)
  write sale[id] = p
  read n = TOTAL sale[*]
end
template put(id, p)
  write sale[id] = p
end
template report(is_kept)
  read n = TOTAL sale[*]
  require is_kept
end
END

awk 'BEGIN { for (n = 0; n < 100000; n++) print "sale[" n "] = 3" }' > records
"$PROGRAM" load start records > out

# Runs the calls that an awk statement prints for each n, with count, sum, min and max in turn. The
# other arguments are what the last total of the day comes to.
day() {
  statement=$1
  awk "BEGIN { for (n = 0; n < 10000; n++) { $statement } }" > calls
  for total in count sum min max; do
    shift
    sed "s/TOTAL/$total/" any_total > scripts
    rm -rf db
    cp -r start db
    timeout 20 "$PROGRAM" run db scripts calls --retry > out ||
      { echo "$total ended with $?: $statement"; exit 1; }
    last=$(sed -n 's/.* sale\[\*] = //p' out | tail -n 1)
    test "$last" = "$1" || { echo "$total was $last, and not $1: $statement"; exit 1; }
  done
}

# One call at a time.
day 'print "a run sell(3)"' 109999 329997 3 3

# Eight begin together, and seven of them lose and are run again.
day 'print "s" n % 8 " begin sell(3)"
  if (n % 8 == 7) for (s = 0; s < 8; s++) print "s" s " commit"' 109999 329997 3 3

# Eight are always open, each on another snapshot, and each adds a new least or greatest itself.
day 'print "s" n % 8 " begin amend(" 100000 + n ", " (n % 2 ? n : -n) ")"
  if (n >= 7) print "s" (n + 1) % 8 " commit"' 109993 295004 -9992 9991

# Records are removed that only tie for the least and the greatest.
day 'print "a run amend(" n ", none)"' 90000 270000 3 3

# The least and the greatest are removed just once, and no call commits after that.
day 'if (n == 0) print "a run put(0, 1)\na run put(1, 9)"
  if (n == 1) print "a run put(0, none)\na run put(1, none)"
  print "a run report(false)"' 99998 299994 3 3

# All are open at once, and the latest snapshot is read first.
day 'print "r" n " begin report(true)\na run put(" 100000 + n ", 3)"
  if (n == 9999) for (r = n; r >= 0; r--) print "r" r " commit"' 100000 300000 3 3

# Texts come and go, and roll back all but a count until the last has gone.
day 'print "a run put(" n % 20 ", " (n % 40 < 20 ? "\"void\"" : 4) ")\na run report(true)"' \
  100000 300020 3 4
