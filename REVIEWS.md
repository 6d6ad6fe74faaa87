# Reviews

## 9 January 2027, at f86bbb3

**Tried.** 15,000 random towns, with a reader of the printed pages that shares nothing with the
tests. They had dead ends, two stops on a piece of street, stops in the same minute, updates and
midnight. It drove each diversion, read each notice's times back, and handed out each `--changes`,
and found nothing. It didn't check that a course is the best. By hand: damaged, repeated and odd
CSV files, links, pipes, a full disk, the large city, and the gaps that README.md and NOTES.md name.

Below, a closures file has the usual six columns unless others are given, and the depot is
examples/millbrook unless another is.

### Bugs, worst first

**1. A circular route is sent round the block to the stop that it began at, and nobody is told to
step in.** Add this to routes.csv, and make `A,P,single-decker,c,07:00` the only trip:

    c,C,Circle,H1 111@0 H2 121@2 H3 131@4 H4 N4 N3 N2 N1 H1 111@14 H2

Close `East Street,,,,,` and `Foundry Lane,,,,,`. The route is open from 111 through 121 to 131, and
there's no way on from there.
- Right: the trip has no way round, so the summary asks for action and the exit code is 1. No notice
  sends people to a bus that goes nowhere. A bus that calls at only one stop carries nobody, and
  NOTES.md wants two even of a trip that's cut short. This one could serve three.
- Seen: exit code 0, and just `misses 2 stops`. The sheet goes from Library (111) by Mill Lane, Canal
  Road and West Street back to Library, with no other call. The notice at 121, an open stop, says
  `Please use Library (111) ... The bus leaves there 2 min earlier.` This meets the letter of "runs
  from end to end if there's any way to", but it's no service.

**2. Roadworks that touch no bus make a bad morning about 20 times slower.** Use the city that
test/city.sh writes. These 40 rows each close one piece of street for an hour, and by themselves
change no trip:

    awk 'BEGIN { for (i = 0; i < 40; i++) { t = 300 + i * 25
      printf "Column %d,Row 1,Row 2,%d:%02d,%d:%02d,works\n", i, t / 60, t % 60, t / 60 + 1, t % 60 } }'

| Closures | Alone | With the 40 rows |
|-|-|-|
| none | | 0.6 s |
| `Column 295,,,,,marathon` | 9 s | 3 min 34 s |
| the script's flood.csv | 58 s | 17 min 38 s |

- Right: about the same time, since the pages differ only by those rows in the summary's list, each
  `in the way of 0 trips`. Any city has such works, and the first buses leave at 05:00.
- Seen: the times above, on a shared machine. README.md gives seven minutes as the slowest tried.

**3. After midnight, the pages are dated a day ahead unless `--date` is given.** Add the trip
`N1,Nia,single-decker,7-out,28:45`, and with the column `added`, the row
`High Street,Mill Lane,Foundry Lane,28:30,,fire,28:30`. It was run at 04:42 on Saturday 9 January.
- Right: `Friday 8 January 2027, updated Saturday 04:30` on the notice, as in the ticket. Or else the
  program asks for `--date`. An update from 24:00 on is entered on the next calendar day, so this
  goes for each one.
- Seen: `Saturday 9 January 2027, updated Sunday 04:30`, which hadn't come yet, and Friday's sheets
  dated Saturday. README.md does say that the date is today, but passengers are told the wrong night.

### For the owner to decide

Each of these was seen. None breaks a written rule, but each could hurt someone.

1. **A misspelt `added` or `removed` heading is ignored.** With `added`, the row
   `High Street,Mill Lane,Foundry Lane,07:33,10:00,fire,07:31` asks for a call to Ann Okafor. Headed
   `added at`, it gives no call and exit code 0, and diverts her 07:30, which has left. Should an
   unknown column be refused?
2. **A `removed` that's typed in ahead of time hides calls.** Give that row a `removed` of 10:00, and
   now is 10:00. The call goes, and the exit code is 0.
3. **Tonight's 1 a.m. typed as 01:00 closes nothing.** `High Street,Mill Lane,Foundry Lane,01:00,03:00,`
   leaves a 25:30 trip as usual, with exit code 0. The only hint is `in the way of 0 trips`.
4. **`--changes` drops an update that wasn't printed.** Add the two rows of examples/closures.csv at
   06:00 and 06:01, and run it once. Duty D1 gets no sheet, though three of its trips are diverted.
   The only hint is the title, `CHANGES SINCE 06:00`.
5. **A notice promises a bus that control is turning away.** In 1, with `added`, the notice at Market
   Cross (121) leaves out the 07:34, and ends `Any other bus that's due here will call.`
6. **A layover isn't checked.** `Hospital Road,,,06:40,06:44,` gives no warning, though D1 stands
   there from 06:39 to 06:45.
7. **A cancelled bus's notice may point across the same closed street.** Close High Street and
   Hospital Road from 07:40 to 08:00. People waiting for the 07:52 at Library (112) are sent to
   Library (111), which is closed then too, and only has buses going the other way.
8. **A notice may send people to where their bus ends.** In examples/pages.txt, those at Canal Wharf
   are sent 380 m to College, where they can't board. Market Cross would get them on the bus.
9. **Lists stay long where two kinds of bus take turns** (the open question in NOTES.md). With a 7-out
   every 12 minutes from 07:00 to 18:48, and High Street closed all day from Mill Lane to Foundry
   Lane, Market Cross (121) still lists all 60 times. That's the ticket's own complaint.
10. **A notice doesn't say which night.** With trips at 00:30 and 24:30, and that piece closed from
    24:00, Friday's notice says `Due at:  00:34`. Friday's 00:34 calls, and it's Saturday's that doesn't.
11. **A trip may be cancelled though two of its stops could be joined.** A three-stop route that lost
    its last stop was cancelled, with a 6 km way between the other two. The summary does ask for action.

## 9 January 2027, second review, at 46dc03a

The code is as it was for the review above, so its three bugs stand. These are others.

**Tried.** Maps as a real town has them: crescents, divided streets, traffic islands and uneven
spelling. The best course, against an exact search of my own, in 27,000 random towns with timed
closures, loops and `--stop-worth` from 1 to 100,000. Each row there closed one piece of street, so
no junction was shut. Every trip that could run in full did, none by a dearer course than the best,
and none was cancelled for nothing. Also odd heights, dates and time zones, two updates in a row,
and uneven cities of up to 90,000 junctions, which took 18 s at most.

### Bugs, worst first

**1. A dispatcher who does as the error message says sends a bus across a parade.** Give High Street
a crescent of the same name: add the junction `R,200,-40` and the street `High Street,H1 R H2,,`.
Then `High Street,West Street,Foundry Lane,14:00,15:00,parade` is refused, with `High Street runs
more than one way ..., so give each pair of neighbouring junctions a row`. So give it those:

    High Street,H1,H2,14:00,15:00,parade
    High Street,H1,R,14:00,15:00,parade
    High Street,R,H2,14:00,15:00,parade
    High Street,H2,H3,14:00,15:00,parade

- Right: there's a way to close that stretch with its crossing at H2, and the message gives it. The
  14:15 route 12 then goes round by Orchard Road and Park Road, as it does without the crescent.
- Seen: exit code 0, no warning, and `go STRAIGHT ON into Mill Lane`, through the parade. That's the
  very fault of the ticket at b08bc37. The rows do meet the letter of "each row counts by itself",
  but the program asked for them. `H1,H3` and `R,H3` are refused too, so only closing all of High
  Street shuts H2. A traffic island that's mapped as two one-way halves gets the same message.

**2. A stray space in the map leaves part of a closed street open.** In streets.csv, type the bridge's
row with two spaces, as `Canal  Road,N2 N3,,3.9`. A no-break space does the same. Close
`Canal Road,,,,,` and `High Street,Mill Lane,Foundry Lane,07:00,10:00,`.
- Right: no bus uses Canal Road (rule 1), or else the map is refused. The pages themselves print
  both spellings as `Canal Road`, so nobody who reads them can tell that there are two.
- Seen: exit code 0. Duty D2's DIVERSION 3 says `Closed:  Canal Road, all day`, and then
  `3. After 250 m, turn RIGHT into Canal Road.` Its 08:00 and 08:15 go that way too.

**3. A detour makes a U-turn where a street is divided.** Give Foundry Lane two one-way halves, 4 m
apart: add the junction `F,796,125`, and change its row to `Foundry Lane,H3 N3 F H3,yes,`. Close
`Canal Road,N3,N4,11:00,12:00,crane lift`.
- Right: NOTES.md says that a detour makes no U-turn. The 11:15 route 12 keeps to High Street and
  turns into East Street, as it does when the lane isn't divided.
- Seen: exit code 0. It goes up Foundry Lane, is told to `turn sharp LEFT to stay on Foundry Lane`,
  and comes back down. That's a turn of 178 degrees, which no bus can make in 4 m. With a 4 m traffic
  island in High Street, double-deckers were turned round its tip in the same way.

**4. Each update makes a bad morning slower, even one that touches no bus.** Use the city that
test/city.sh writes, with the columns `added` and `removed`, and `Column 295,,,,,marathon,,`. Add
these 20 rows, which by themselves change no trip and take 1 s:

    awk 'BEGIN { for (i = 0; i < 20; i++) { t = 360 + i * 45
      printf "Column %d,Row 1,Row 2,,,works,%d:%02d,\n", i, t / 60, t % 60 } }'

- Right: about the 19 s that the marathon takes alone, since the sheets and notices are the same
  below their dates. An update is when the dispatcher can least wait, with calls to make.
- Seen: 4 min 21 s, on a shared machine. With their `added` left blank, the same rows take 18 s. So
  this isn't the first review's bug 2, whose rows have hours, and a fix should be timed on both.

### For the owner to decide

Each of these was seen. None breaks a written rule, but each could hurt someone.

1. **A second closure in a bus's way is never named while the first is.** With `added`, enter
   `High Street,H2,H3,07:33,10:00,fire,07:31`, and then `Hospital Road,,,07:33,10:00,gas leak,07:32`.
   The call to Ann Okafor at 07:32 is word for word the one at 07:31, so it looks dealt with. Control
   has talked her round the fire, and she's heading for the gas leak.
2. **An `added` after midnight, typed as 01:10, loses the call.** Add `N1,Nia,single-decker,7-out,25:08`,
   and the rows `Park Road,,,,,works,09:30` and `High Street,Mill Lane,Foundry Lane,25:10,,fire,01:10`.
   `--changes` gives the 09:30 update again, with no call and exit code 0. With 25:10, Nia is called.
3. **Closing a divided side street shuts the main road at its end.** With bug 3's map,
   `Foundry Lane,,,,,` diverts all 13 trips, where the undivided lane diverts 3. Its two halves meet
   at High Street, so that junction is shut. Should it count as an end?
4. **Nobody is warned at the stop where a trip is cut short.** With `Hospital Road,,,07:00,07:42,`,
   the 07:30 ends at Town Hall (131). That stop gets no notice, though nobody can board there.
5. **A trip that's cut short may make a detour and serve fewer stops for it** (a gap that README.md
   names). Close `High Street,H1,H2,07:00,07:40,`, `High Street,H3,H4,07:38,07:44,` and
   `Hospital Road,,,07:40,07:44,`. The 07:30 goes 900 m round to call at two stops, 101 and 121. It
   could have called at 121, 131 and 141 on its own route, on time. About 1 in 500 of the random
   trips that were cut short had a dearer course than the best.
6. **A long destination runs off an 80-column page.** With `Queen Elizabeth University Hospital` for
   route 7's, the summary's rows are 83 wide. What's past the edge is how late the trip may be.
