#!/bin/sh
# Runs the built program, $PROGRAM, on piped commands. It starts in an empty folder.
set -eu
example=$(dirname "$0")/../example

printf 'add M31 V 3 2m\n' | "$PROGRAM" "$example/site.json" "$example/catalog.csv" --date 2027-01-07 > out
grep -q '^1  19:04:32  19:11:12  M31 ' out

# With no date it plans tonight, and Polaris is well placed all year.
printf 'add Polaris V 1 60\n' | "$PROGRAM" "$example/site.json" "$example/catalog.csv" > out
grep -q 'left before twilight' out
