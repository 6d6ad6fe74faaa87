// The closures that are listed at one time, arranged for the searches to look up by place.
import ./closures { Closure }
import ./streets { JunctionId, LinkId }

// An id only means anything in its own listing. So a plan names a closure by its row in the file,
// which is the same in every listing.
pub type ListedId = index of Listing.closures

pub type Listing {
  pub readonly closures: List<Closure>,
  by_link: Map<LinkId, List<ListedId>> = Map(),
  by_junction: Map<JunctionId, List<ListedId>> = Map(),
}

pub fn Listing.new(closures: [Closure]) -> Listing {
  var listing = Listing { closures }
  for index, closure in closures {
    id = ListedId.at(listing.closures, index)
    for link in closure.links { listing.by_link.get_or_insert(link, []).push(id) }
    for junction in closure.junctions { listing.by_junction.get_or_insert(junction, []).push(id) }
  }

  listing
}

pub fn Listing.on_link(self, link: LinkId) -> [ListedId] { @by_link.get(link) else [] }

pub fn Listing.at_junction(self, junction: JunctionId) -> [ListedId] {
  @by_junction.get(junction) else []
}

// The closures anywhere that are in force between two times.
pub fn Listing.in_force(self, earliest: Int, latest: Int) -> List<ListedId> {
  var ids = List<ListedId>()
  for id: ListedId, closure in @closures {
    if closure.period.overlaps(earliest, latest) { ids.push(id) }
  }

  ids
}
