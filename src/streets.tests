import ./millbrook { banned_turns_csv, junctions_csv, streets_csv }
import ./tables { InputError }

test "a map knows its one-way streets, low bridges and banned turns" {
  map = millbrook.map()
  expect map.links[map.link_between("S3", "H3")].metres == 400
  expect map.link_between("H3", "S3") fails Mistake { .. }

  bridge = map.links[each(map.link_between("N2", "N3"), map.link_between("N3", "N2"))]
  expect bridge.has_room_for(3.9) and not bridge.has_room_for(3.91)

  expect not map.allows_turn(map.link_between("H1", "H2"), map.link_between("H2", "S2"))
  expect map.allows_turn(map.link_between("S2", "H2"), map.link_between("H2", "H1"))
  expect not map.allows_turn(map.link_between("H1", "H2"), map.link_between("H3", "H4"))
}

test "a spreadsheet's export is read" {
  map = load(
    "\u{feff}North, East ,Junction,Note\r\n0,0,A,\r\n,,,\r\n30, 40, B,x\r\n",
    "street,junctions,one_way,height_limit\r\n\"Mill Lane, Upper\",A  B,no,\r\n",
    "from,via,to\r\n",
  )
  expect map.links.map(link => "{link.street} {link.metres}")
    == ["Mill Lane, Upper 50", "Mill Lane, Upper 50"]
}

// Returns the error for Millbrook's map with these rows added.
fn error_for(junction: Str = "", street: Str = "", banned_turn: Str = "") -> Text {
  _ = load(junctions_csv + junction, streets_csv + street, banned_turns_csv + banned_turn) catch e {
    return "{e}"
  }

  "no error"
}

test "a mistake is reported with its file and line" {
  expect error_for(junction: "H1,5,5") == "junctions.csv, line 18: junction H1 is listed twice"
  expect error_for(junction: "A B,5,5").ends_with("can't have a space or an @")
  expect error_for(junction: "A,5,99999999999").starts_with("junctions.csv, line 18: north: ")
  expect error_for(junction: "A,5").starts_with("junctions.csv, line 18: ")
  expect error_for(street: "New Road,H1 X,,") == "streets.csv, line 15: there's no junction X"
  expect error_for(street: "\u{a0}\u{200b},H1 N2,,").contains("street: can't be blank")
  expect error_for(street: "New Road,H1,,").ends_with("a street needs at least two junctions")
  expect error_for(street: "New Road,H1 H1,,").ends_with("H1 and H1 are in the same place")
  expect error_for(street: "New Road,H3 S3,yes,").ends_with("a street already joins H3 and S3")
  expect error_for(street: "New Road,H1 N2,,14").ends_with("above 0 and under 10")
  expect error_for(street: "New Road,H1 N2,maybe,").starts_with("streets.csv, line 15: one_way: ")
  expect error_for(street: "\"New\nRoad\",H1 N2,,").ends_with("control characters")
  expect error_for(banned_turn: "H1,H2,H4")
    == "banned_turns.csv, line 3: no street leads straight from H2 to H4"
}

test "a street that leaves a junction twice on the same heading is refused" {
  // This row runs on top of the low bridge, which is from N2 to N3.
  expect error_for(street: "canal road,N2 N4,,")
    == "streets.csv, line 15: canal road leaves N2 for both N3 and N4 on the same heading, "
      + "so add a junction where they part"
}

test "an empty file, or a misspelt column, doesn't lift the restrictions in it" {
  expect load(junctions_csv, streets_csv, "") fails InputError { line: 1, .. }
  expect load(
    junctions_csv,
    streets_csv.replace("height_limit", "hieght"),
    banned_turns_csv,
  ) fails InputError { line: 1, .. }
}
