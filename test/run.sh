#!/bin/sh
# Runs the built program, $PROGRAM, on the example town. It starts in an empty folder.
set -eu

examples=$(dirname "$0")/../examples

"$PROGRAM" "$examples/millbrook" "$examples/closures.csv" --date 2027-01-08 > pages.txt
diff "$examples/pages.txt" pages.txt

# With no date, the pages carry today's. The run may straddle midnight.
before=$(LC_ALL=C date '+%A %-d %B %Y')
"$PROGRAM" "$examples/millbrook" "$examples/closures.csv" > today.txt
grep -qx -e "$before" -e "$(LC_ALL=C date '+%A %-d %B %Y')" today.txt

code=0
"$PROGRAM" "$examples/millbrook" missing.csv 2> error.txt || code=$?
test "$code" = 2
grep -q 'no such file or folder' error.txt
