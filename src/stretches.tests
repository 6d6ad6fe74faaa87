import ./closure_file { load }
import ./millbrook { banned_turns_csv, closing, closures_file, junctions_csv, streets_csv }

// Returns the links that a row closes, or its error, in a Millbrook with these streets added.
fn closed_by(row: Str, streets_added: Str = "") -> Text {
  map = streets.load(junctions_csv, streets_csv + streets_added, banned_turns_csv)
  closures = load(map, "x", closures_file(row)) catch e { return e.message }

  links = closures[0].links.keys().map(id => map.links[id])
  links.map(link => "{map.junctions[link.from].name}>{map.junctions[link.to].name}").join(" ")
}

test "a closure shuts a whole street, or a part of it, both ways" {
  expect closed_by("canal ROAD,,,,,") == "N1>N2 N2>N1 N2>N3 N3>N2 N3>N4 N4>N3"
  expect closed_by("High Street,Mill Lane,East Street,,,") == "H2>H3 H3>H2 H3>H4 H4>H3"
  expect closed_by("High Street,H3,church street,,,") == "H2>H3 H3>H2"
  expect closed_by("Park Road,H3,S3,,,") == "S3>H3"
}

// The junctions that a row shuts, in a Millbrook with these streets added.
fn shut_by(row: Str, streets_added: Str = "") -> Text {
  map = streets.load(junctions_csv, streets_csv + streets_added, banned_turns_csv)
  closures = load(map, "x", closures_file(row))
  closures[0].junctions.map(id => map.junctions[id].name).sorted().join(" ")
}

test "a closure shuts the junctions where its own pieces meet, and leaves its ends open" {
  expect shut_by("Canal Road,,,,,") == "N2 N3"
  expect shut_by("High Street,H1,H3,,,") == "H2"
  expect shut_by("High Street,H2,H3,,,") == ""

  // These are one-way from both ends, a ring, and a street in two parts.
  expect shut_by("Park Road,,,,,", "Park Road,N2 H3,yes,") == "H3"
  expect shut_by("Canal Road,,,,,", "Canal Road,N2 H3 N4,,") == "H3 N2 N3 N4"
  expect shut_by("Mill Lane,,,,,", "Mill Lane,S4 H5,,") == ""
}

test "a closure is described in the map's own spelling" {
  expect closing("high street,mill lane,H4,7:00,9:30,gas leak")[0].text()
    == "High Street between Mill Lane and junction H4, 07:00 to 09:30 (gas leak)"
  expect closing("park road,H3  S3,,,,")[0].text() == "Park Road along junctions H3 S3, all day"
  expect closing("Park Road, , , , , ")[0].text() == "Park Road, all day"
  expect closing("Park Road,,,22:00,,")[0].text() == "Park Road, from 22:00"
}

test "a street's name may be spaced in any way, but any other spelling is another street" {
  expect closing("\u{a0}High \u{2009}Street,Mill  Lane,East\u{a0}Street\u{a0},,,")[0].text()
    == "High Street between Mill Lane and East Street, all day"
  expect closed_by("Mill Lane,\u{a0},\u{3000},,,") == "H2>N2 N2>H2"
  expect closed_by("High Street,H1,High  Street,,,").ends_with("or a turning on High Street")
  expect closed_by("Mill Lane,,,,,", "{each("MillLane", "Mill Ln", "Mill-Lane")},S4 H5,,")
    == "H2>N2 N2>H2"
}

test "a junction whose name has a no-break space can be an end" {
  map = streets.load(
    junctions_csv + "H\u{a0}6,1700,200",
    streets_csv + "High Street,H4 H\u{a0}6,,",
    banned_turns_csv,
  )
  expect load(map, "x", closures_file("High Street,H3,H\u{a0}6,,,"))[0].links.size == 4
}

test "a closure that can't be placed is refused" {
  expect closed_by("Hihg Street,,,,,") == "there's no street called Hihg Street"
  expect closed_by("High Street,H1,,,,").starts_with("give both ends")
  expect closed_by("High Street,,H1 H2,,,").starts_with("give both ends")
  expect closed_by("High Street,Mill Lane,,,,")
    == "there's no junction Mill, so correct the list, or give both ends of the closure"
  expect closed_by("High Street,H1 H2 H1,,,,") == "H1 is in the list twice"
  expect closed_by("High Street,N2 H2 H3,,,,") == "H2 isn't next to N2 on High Street"
  expect closed_by("High Street,H1,N2,,,") == "N2 isn't a junction or a turning on High Street"
  expect closed_by("High Street,Mill Lane,H2,,,") == "Mill Lane and H2 are the same place"
  expect closed_by("High Street,H1,S5,,,", "High Street,S5 S3,,")
    == "High Street doesn't run between H1 and S5"
  expect closed_by("High Street,,,23:00,01:00,").starts_with("the closure has to end after")
  expect closed_by("High Street,,,7am,,") == "from: must be a time from 00:00 to 47:59"
}

test "a closure that could mean two things is refused" {
  expect closed_by("High Street,Crescent,H4,,,", "Crescent,H1 N2 H3,,")
    == "Crescent meets High Street more than once, so name one of H1, H3"

  ring = "Canal Road,N2 H3 N4,,"
  expect closed_by("Canal Road,{each("N1,N4", "Mill Lane,N3")},,,", ring)
    .starts_with("Canal Road runs more than one way")
  expect closed_by("Canal Road,N2,N3,,,", ring) == "N2>N3 N3>N2"
  expect closed_by("Canal Road,West Street,Mill Lane,,,", ring) == "N1>N2 N2>N1"
}

// Loop Road runs from A to F. It has a crescent through R, and a one-way half through S.
type Spot = Int where 0 <= it <= 5

const spots = ["A", "B", "C", "D", "E", "F"]

fn loop_road(crescent: (Spot, Spot), half: (Spot, Spot)) -> StreetMap {
  var junctions = "junction,east,north\nR,250,90\nS,250,-4\n"
  for at, name in spots { junctions.add("{name},{100 * at},0\n") }
  var rows = "street,junctions,one_way,height_limit\nLoop Road,{spots.join(" ")},,\n"
  for (ends, via, one_way) in [(crescent, "R", "no"), (half, "S", "yes")] {
    if ends.0 != ends.1 {
      rows.add("Loop Road,{spots[ends.0]} {via} {spots[ends.1]},{one_way},\n")
    }
  }

  streets.load(junctions, rows, "from,via,to")
}

// The pieces that a closure of Loop Road closes, as in "AB", and the junctions that it shuts.
fn loop_road_closure(map: StreetMap, ends: Str) -> (Set<Text>, Set<Text>) {
  closure = load(map, "x", closures_file("Loop Road,{ends},,,"))[0]
  (
    Set.of(closure.links.map(id => piece_name(map, id))),
    Set.of(closure.junctions.map(id => map.junctions[id].name)),
  )
}

fn piece_name(map: StreetMap, id: LinkId) -> Text {
  [map.links[id].from, map.links[id].to].map(end => map.junctions[end].name).sorted().join("")
}

// What has to be closed, if no bus is to go along or across this stretch.
fn stretch_through(names: [Str]) -> (Set<Text>, Set<Text>) {
  pieces = List.filled_by(names.size - 1, at => names[at..at + 2].sorted().join(""))
  (Set.of(pieces), Set.of(names[1..names.size - 1].map(name => copy name)))
}

test "however a street loops, doing as a refusal says closes a stretch and all its crossings" (
  crescent: (Spot, Spot),
  half: (Spot, Spot),
  from: Spot,
  to: Spot,
) {
  if from == to { return }
  map = loop_road(crescent, half)
  closed = loop_road_closure(map, "{spots[from]},{spots[to]}") catch e {
    list = e.message.cut_text("a list such as ").1 else panic("no list in: {e.message}")
    names = list.words().list()
    expect names.first() == spots[from] and names.last() == spots[to]
    expect loop_road_closure(map, "{list},") == stretch_through(names)
    return
  }

  expect closed == stretch_through(spots[min(from, to)..max(from, to) + 1])
}

test "a list closes just its own stretch, or is refused at the first junction that's wrong" (
  crescent: (Spot, Spot),
  half: (Spot, Spot),
  steps: [u8; 6],
) {
  map = loop_road(crescent, half)
  pieces = map.links_of("Loop Road").map(id => piece_name(map, id))
  everywhere = ["A", "B", "C", "D", "E", "F", "R", "S", "Z"]
  var names: List<Str> = [spots[Int(steps[0]) % spots.size]]
  for step in steps[1..] {
    // Most steps are to a neighbour.
    neighbours =
      everywhere.filter(next => pieces.has([names[names.size - 1], next].sorted().join("")))
    choices = if step % 5 == 0 { everywhere[..] } else { neighbours[..] }
    next = choices[Int(step / 5) % choices.size]
    is_right = neighbours.has(next) and not names.has(next)
    names.push(next)

    closed = loop_road_closure(map, "{names.join(" ")},") catch e {
      expect not is_right and e.message.split_in(ascii_set(" ,")).has(next)
      return
    }

    expect is_right and closed == stretch_through(names)
  }
}

test "a name that's both a junction and a turning isn't guessed at" {
  // The road called H4 meets High Street at H3.
  expect closed_by("High Street,H2,H4,,,", "H4,H3 N2,,")
    == "H4 could be more than one place on High Street, so name one of junction H3, junction H4"

  // Junction N1 is in another street, so only the road can be meant.
  expect closed_by("High Street,H2,N1,,,", "N1,H3 N2,,") == "H2>H3 H3>H2"
}

test "whatever a turning is called, a closure shuts the part that was meant or is refused" {
  junction = each(millbrook.map().junctions.map(it => it.name))
  name = each(junction, junction.lower_ascii(), "Junction {junction}", "Junction Road")
  space = each(" ", "\u{a0} ")
  (meets, meant) =
    each(("H1", "H1>H2 H2>H1"), ("H3", "H2>H3 H3>H2"), ("H4", "H2>H3 H3>H2 H3>H4 H4>H3"))
  turning = "{name},{meets} S5,,"

  others = ["H1", "H2", "H3", "H4"].filter(other => other != meets)
  by_name = closed_by("High Street,Mill Lane,{name.replace(" ", space)}{space},,,", turning)
  if others.any(other => name == other or name == "Junction {other}") {
    expect by_name.contains("more than one place")
  } else {
    expect by_name == meant
  }

  // There's always some way to say it.
  expect ["{meets}", "junction {meets}"].any(
    end => closed_by("High Street,Mill Lane,{end},,,", turning) == meant
  )
}
