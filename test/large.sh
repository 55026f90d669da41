#!/bin/sh
# Runs the built program, $PROGRAM, on a catalog of 200,000 targets, and fills the longest night that
# there is with 1,000 exposures.
set -eu

cat > site.json <<'END'
{"name": "Pole", "latitude": -90, "longitude": 0, "time_zone": "UTC", "filters": ["V"],
 "readout_seconds": 0, "airmass_limit": 2}
END
awk 'BEGIN {
  print "name,ra,dec"
  for (i = 1; i <= 200000; i++) print "HD " i "," i % 24 ":" i % 60 ",-60:00"
}' > catalog.csv
awk 'BEGIN {
  for (i = 1; i < 1000; i++) print "insert 1 hd" 200001 - i " V 2 43"
  print "add HD 1 V 1 485\nadd HD 2 V 1 1\nmove 1000 1\ndelete 2\nfind hd 1999\nexport"
}' > commands

code=0
"$PROGRAM" site.json catalog.csv --date 2027-06-21 < commands > out || code=$?
test "$code" = 1
test "$(grep -c '^Refused' out)" = 1
grep -q '^Refused: HD 2, as number 1001, would run into twilight' out
grep -q '^1000  11:51:54  11:59:59  HD 1 ' out
grep -q '^HD 1999  *12:00:00 to 11:59:59$' out
test "$(grep -c '^add ' out)" = 999

# Changes the gap under 1,000 exposures and a full waiting list. Only 1 s fits, and that leaves the
# waiting exposures no time to start.
awk 'BEGIN {
  for (i = 1; i <= 1000; i++) print "add HD " i " V 2 42"
  for (i = 1; i <= 16; i++) print "want HD " i " V 86399 1"
  print "readout 86400\nreadout 2\nreadout 1\nexport"
}' > commands

code=0
"$PROGRAM" site.json catalog.csv --date 2027-06-21 < commands > out || code=$?
test "$code" = 1
test "$(grep -c '^Refused' out)" = 2
test "$(grep -c 'not tonight$' out)" = 16
grep -q '^1000  11:51:54  11:53:19  HD 1000 ' out

sed -n '/^# Pole/,$p' out > exported
{ cat exported; echo export; } | "$PROGRAM" site.json catalog.csv --date 2027-06-21 > again
sed -n '/^# Pole/,$p' again | cmp - exported
test "$(grep -c '^add ' exported) $(grep -c '^want ' exported)" = "1000 16"
