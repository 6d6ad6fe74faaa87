#!/bin/sh
# A town of 14,400 junctions is cut by a river, and its last bridge closes at 09:00. The blocks are
# uneven, so hardly any two ways through it are equally long, as they are in test/city.sh.
set -eu

mkdir town
awk 'function jitter() { seed = (seed * 75 + 74) % 65537; return seed % 70 }
BEGIN {
  size = 120
  print "junction,east,north" > "town/junctions.csv"
  print "street,junctions,one_way,height_limit" > "town/streets.csv"
  print "from,via,to" > "town/banned_turns.csv"
  print "bus,height\nsingle,3.1" > "town/buses.csv"
  print "street,between,and,from,until,reason" > "river.csv"
  for (a = 0; a < size; a++) {
    row = column = ""
    for (b = 0; b < size; b++) {
      east = a * 120 + jitter()
      north = b * 120 + jitter()
      print a "/" b "," east "," north > "town/junctions.csv"
      row = row " " b "/" a
      column = column " " a "/" b
    }
    print "Row " a "," row ",," > "town/streets.csv"
    print "Column " a "," column ",," > "town/streets.csv"
    print "Column " a ",Row 60,Row 61," (a ? "" : "9:00") ",," > "river.csv"
  }

  # The route heads east, away from that bridge, and then north over the river. So the later a bus
  # leaves, the more stops it has to give up to get across.
  print "stop,name,from,to,metres" > "town/stops.csv"
  x = y = 20
  path = x "/" y
  for (at = 0; at <= 168; at++) {
    from = x "/" y
    if (x < 100) x++; else y++
    if (at % 3 == 0) {
      print at ",Stop," from "," x "/" y ",20" > "town/stops.csv"
      path = path " " at "@" int(at * 0.4)
    }
    path = path " " x "/" y
  }
  print "id,route,towards,path\nr,1,North," path > "town/routes.csv"
}'

# Plans one trip, which has half a minute to be done in, and checks how the summary marks it.
# Even a trip that gets across is so late that it needs action.
plan() {
  printf 'duty,driver,bus,route_id,departs\nD,Driver,single,r,%s\n' "$1" > town/trips.csv
  start=$(date +%s)
  code=0
  timeout 30 "$PROGRAM" town river.csv > pages.txt || code=$?
  echo "The $1 took $(( $(date +%s) - start )) s: $(grep -m 1 North pages.txt)"
  test "$code" = 1
  grep -q "1 to North  $2, misses " pages.txt
}

# The less time a bus has to spare, the harder the search. But it runs in full whenever it can, and
# misses at most one stop more than on the very best course, which takes minutes to find.
for trip in 6:30/1 6:50/20 7:00/23 7:20/31 7:35/37; do
  plan "${trip%/*}" 'LONG DELAY'
  missed=$(sed -n 's/.*North  LONG DELAY, misses \([0-9]*\) .*/\1/p' pages.txt)
  test "$missed" -le $(( ${trip#*/} + 1 ))
done

# The 07:40 has next to no time to spare, and the 07:45 can't get across.
plan 7:40 'LONG DELAY'
plan 7:45 'CUT SHORT'
