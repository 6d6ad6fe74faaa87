#!/bin/sh
# Runs the built program on a large city: 90,000 junctions, 200 routes and 10,000 trips.
# slow/worst_morning.sh adds two mornings of 300 closures, and a day of updates to as many.
set -eu

mkdir city
awk 'BEGIN {
  size = 300
  print "junction,east,north" > "city/junctions.csv"
  print "street,junctions,one_way,height_limit" > "city/streets.csv"
  print "from,via,to" > "city/banned_turns.csv"
  for (a = 0; a < size; a++) {
    row = column = ""
    for (b = 0; b < size; b++) {
      print a "/" b "," a * 100 "," b * 100 > "city/junctions.csv"
      row = row " " b "/" a
      column = column " " a "/" b
      if (a > 0 && b > 0 && (a + b) % 7 == 0)
        print a - 1 "/" b "," a "/" b "," a "/" b - 1 > "city/banned_turns.csv"
    }
    print "Row " a "," row ",," (a % 3 == 1 ? "4.0" : "") > "city/streets.csv"
    print "Column " a "," column ",," > "city/streets.csv"
  }

  print "bus,height\nsingle,3.1\ndouble,4.4" > "city/buses.csv"
  print "stop,name,from,to,metres" > "city/stops.csv"
  print "id,route,towards,path" > "city/routes.csv"
  print "duty,driver,bus,route_id,departs" > "city/trips.csv"
  for (route = 0; route < 200; route++) {
    y = int(route / 2) * 3
    step = route % 2 ? -1 : 1
    x = route % 2 ? size - 1 : 0
    path = x "/" y
    for (at = 0; at < size - 1; at++) {
      if (at % 3 == 0 || at == size - 2) {
        print route "-" at ",Stop," x "/" y "," x + step "/" y ",50" > "city/stops.csv"
        path = path " " route "-" at "@" int(at / 4)
      }
      x += step
      path = path " " x "/" y
    }
    print route "," int(route / 2) "," (route % 2 ? "West" : "East") "," path > "city/routes.csv"
    for (trip = 0; trip < 50; trip++) {
      time = 300 + trip * 20
      printf "%d-%d,Driver,%s,%d,%d:%02d\n", route, trip % 5, (trip % 2 ? "single" : "double"),
        route, int(time / 60), time % 60 > "city/trips.csv"
    }
  }

  # Three parts of every route close at different times, and so do some streets beside them.
  header = "street,between,and,from,until,reason"
  print header > "works.csv"
  for (y = 0; y < size; y += 3) for (n = 1; n <= 3; n++)
    printf "Row %d,Column %d,Column %d,%d:00,%d:00,\n", y + (n == 2 && y % 2), n * 70, n * 70 + 4,
      5 + n, 14 + 2 * n > "works.csv"

  # A river floods every bridge, so each search has to try half the city before it gives up.
  print header > "flood.csv"
  for (y = 0; y < size; y++) print "Row " y ",Column 150,Column 151,,," > "flood.csv"
}'

cat > two.csv <<END
street,between,and,from,until,reason
Row 30,Column 9,Column 20,7:00,9:00,
Row 99,Column 200,Column 203,,,
END

# A detour makes the 07:00 too late for its terminus, so the whole city is searched for a quicker one.
cat > terminus.csv <<END
street,between,and,from,until,reason
Row 30,Column 9,Column 20,,,
Row 30,Column 298,Column 299,8:15,,
END

# Gives these closures an update every half hour from 06:00 to 11:00. Each adds some or removes some.
with_updates() {
  awk 'NR == 1 { print $0 ",added,removed"; next }
    { time = sprintf("%d:%02d", 6 + int(NR % 11 / 2), NR % 11 % 2 * 30)
      print $0 "," (NR % 4 ? time "," : "," time) }' "$1"
}

# Runs the program on these closures, and checks its exit code and a line of its summary. It may
# be given an option too.
run() {
  start=$(date +%s)
  code=0
  "$PROGRAM" city "$1" ${4:-} > pages.txt || code=$?
  echo "$1${4:+ $4} took $(( $(date +%s) - start )) s: $(grep 'Trips changed' pages.txt)"
  test "$code" = "$2"
  grep -q "$3" pages.txt
}

run two.csv 0 'Trips changed: 112 of 10000'
grep -qx 'Due at:  05:50 to 22:10' pages.txt  # all 50 of a route's buses
run terminus.csv 1 '07:00  10 to East  CUT SHORT'
head -n 31 works.csv > some_works.csv
run some_works.csv 0 'Duties with a sheet: 100 of 1000'
with_updates some_works.csv > some_updates.csv
run some_updates.csv 1 'ACTION NEEDED: Call Driver, duty'
run some_updates.csv 1 'CHANGES SINCE 10:30' --changes

if [ "${1:-}" = --worst ]; then
  run works.csv 0 'Duties with a sheet: 1000 of 1000'
  run flood.csv 1 'No way round for 10,*000 trips'
  with_updates works.csv > updates.csv
  run updates.csv 1 'CHANGES SINCE 10:30' --changes
fi
