// The street map: junctions, the links between them, height limits and banned turns.
import csv
import unicode
import ./geometry { Coordinate, Heading, Point }
import ./tables { Mistake, Name }

// In metres. The range catches a height that was given in feet or centimetres.
pub type Height = Decimal(2) where 0 < it < 10, "must be in metres, above 0 and under 10"

pub type JunctionId = index of StreetMap.junctions
pub type LinkId = index of StreetMap.links

pub data Junction {
  name: Text,
  point: Point,
  exits: List<LinkId> = [],
  arms: Size = 0,  // how many streets meet here, counting those that can't be entered
}

// A straight piece of street between two neighbouring junctions, in one direction.
pub data Link {
  street: Text,  // with one plain space between its words
  from: JunctionId,
  to: JunctionId,
  metres: Size,
  height_limit: Height?,
}

pub type StreetMap {
  pub readonly junctions: List<Junction> = [],
  pub readonly links: List<Link> = [],
  pub readonly banned_turns: Set<(LinkId, LinkId)> = Set(),
  junction_ids: Map<Text, JunctionId> = Map(),
  links_by_street: Map<Text, List<LinkId>> = Map(),  // by the key of the street's name
}

pub fn Link.has_room_for(self, height: Height) -> Bool {
  claim result == not (@height_limit is some(limit) and limit < height)

  if @height_limit is some(limit) { height <= limit } else { true }
}

// Whether a bus at the end of one link may drive on into the other.
pub fn StreetMap.allows_turn(self, from: LinkId, to: LinkId) -> Bool {
  @links[from].to == @links[to].from and not @banned_turns.has((from, to))
}

pub fn StreetMap.heading(self, id: LinkId) -> Heading {
  link = @links[id]
  @junctions[link.from].point.heading_to(@junctions[link.to].point)
}

pub fn StreetMap.find_link(self, from: JunctionId, to: JunctionId) -> LinkId? {
  @junctions[from].exits.first_where(exit => @links[exit].to == to)
}

fn single_spaced(name: Str) -> Text { tables.words_in(name).join(" ") }

// Two names are the same street's if they have the same key, whatever their capitals and spacing.
pub fn key_of(street: Str) -> Text { unicode.name_key(single_spaced(street)) }

// Every link of the streets that have this name.
pub fn StreetMap.links_of(self, street: Str) -> List<LinkId> {
  @links_by_street.get(key_of(street)) else []
}

pub fn StreetMap.find_junction(self, name: Str) -> JunctionId? { @junction_ids.get(name) }

fn StreetMap.junction_named(self, name: Str) -> JunctionId {
  @find_junction(name) else fail Mistake { message: "there's no junction {name}" }
}

pub fn StreetMap.link_between(self, from: Str, to: Str) -> LinkId {
  @find_link(@junction_named(from), @junction_named(to))
    else fail Mistake { message: "no street leads straight from {from} to {to}" }
}

data JunctionRow { junction: Name, east: Coordinate, north: Coordinate }
data StreetRow { street: Name, junctions: Text, one_way: YesOrNo?, height_limit: Height? }
data BannedTurnRow { from: Name, via: Name, to: Name }
type YesOrNo = yes | no

JunctionRow is csv.Csv
StreetRow is csv.Csv
BannedTurnRow is csv.Csv

// Reads a map from the texts of its three files.
pub fn load(junctions: Str, streets: Str, banned_turns: Str) -> StreetMap {
  var map = StreetMap {}
  tables.each_row<JunctionRow>("junctions.csv", junctions, row => map.add_junction(row))
  tables.each_row<StreetRow>("streets.csv", streets, row => map.add_street(row))
  tables.each_row<BannedTurnRow>("banned_turns.csv", banned_turns, row => map.ban_turn(row))
  map
}

fn StreetMap.add_junction(edit self, row: JunctionRow) {
  name = row.junction
  if name.has(' ') or name.has('@') {
    fail Mistake { message: "a junction's name can't have a space or an @" }
  }

  if @junction_ids.has(name) { fail Mistake { message: "junction {name} is listed twice" } }

  @junctions.push(Junction { name, point: Point { east: row.east, north: row.north } })
  @junction_ids[name] = JunctionId.at(@junctions, @junctions.size - 1)
}

fn StreetMap.add_street(edit self, row: StreetRow) {
  (street, key) = (single_spaced(row.street), key_of(row.street))
  ids = row.junctions.words().map(name => @junction_named(name))
  if ids.size < 2 {
    fail Mistake { message: "a street needs at least two junctions" }
  }

  for at in 1..ids.size {
    (from, to) = (ids[at - 1], ids[at])
    ends = "{@junctions[from].name} and {@junctions[to].name}"
    metres = @junctions[from].point.metres_to(@junctions[to].point)
    if metres == 0 { fail Mistake { message: "{ends} are in the same place" } }
    if @find_link(from, to) is not none or @find_link(to, from) is not none {
      fail Mistake { message: "a street already joins {ends}" }
    }

    link = Link { street, from, to, metres, height_limit: row.height_limit }
    @add_link(link, key)
    if row.one_way != :yes { @add_link(Link { ..link, from: to, to: from }, key) }
    @junctions[from].arms += 1
    @junctions[to].arms += 1
  }
}

fn StreetMap.add_link(edit self, link: Link, key: Text) {
  @links.push(link)
  id = LinkId.at(@links, @links.size - 1)
  @check_distinct(id)
  @junctions[link.from].exits.push(id)
  @links_by_street.get_or_insert(key, []).push(id)
}

// A sheet tells streets apart by their headings and their names, so one of those has to differ.
fn StreetMap.check_distinct(self, id: LinkId) {
  (link, heading) = (@links[id], @heading(id))
  for exit in @junctions[link.from].exits {
    other = @links[exit]
    if heading.is_same_way_as(@heading(exit)) and key_of(other.street) == key_of(link.street) {
      ends = "{@junctions[other.to].name} and {@junctions[link.to].name}"
      fail Mistake {
        message: "{link.street} leaves {@junctions[link.from].name} for both {ends} "
          + "on the same heading, so add a junction where they part",
      }
    }
  }
}

fn StreetMap.ban_turn(edit self, row: BannedTurnRow) {
  @banned_turns.add((@link_between(row.from, row.via), @link_between(row.via, row.to)))
}
