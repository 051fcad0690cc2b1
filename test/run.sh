#!/bin/sh
# Runs the built program, $PROGRAM, on the example. It starts in an empty folder.
set -eu
examples=$(dirname "$0")/../examples

"$PROGRAM" "$examples/market.csv" "$examples/english.csv" --out market
[ "$(LC_ALL=C ls market | tr '\n' ' ')" = "description.txt key-1.svg key-2.svg key.txt map-1.svg " ]

# A second run replaces the first, and gives the same bytes.
cp -R market first
"$PROGRAM" "$examples/market.csv" "$examples/english.csv" --out market/
diff -r first market

# The working folder has other things in it, so it's refused.
code=0
"$PROGRAM" "$examples/market.csv" "$examples/english.csv" --out . 2> /dev/null || code=$?
[ "$code" = 3 ]
diff -r first market

# A list with a column that would be lost leaves no folder.
sed '1s/department/dept/' "$examples/market.csv" > misnamed.csv
code=0
"$PROGRAM" misnamed.csv "$examples/english.csv" --out misnamed 2> /dev/null || code=$?
[ "$code" = 1 ]
[ ! -e misnamed ]
