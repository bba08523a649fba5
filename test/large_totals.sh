#!/bin/sh
# A day's 10,000 calls that each total a table of 100,000 records. A day takes about a second, and
# would take minutes if each call looked at every record.
set -eu

cat > scripts <<'END'
template sell(p)
  read n = count sale[*]
  write sale[n] = p
end
END

awk 'BEGIN { for (n = 0; n < 100000; n++) print "sale[" n "] = 3" }' > records
"$PROGRAM" load start records > out

yes 'a run sell(3)' | head -n 10000 > calls
cp -r start db
timeout 20 "$PROGRAM" run db scripts calls > out
test "$(grep -c ' committed$' out)" = 10000
grep -q ' touch count sale\[\*] = 109999$' out
