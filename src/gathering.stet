// Puts the strands that leave together side by side at both ends of a cable, if any order does.
//
// Where a group at one end partly overlaps a group at the other, the strands that they share link
// them, and have to lie between the rest of the two. A group has only two edges, so there's an
// order just when the links join the groups in chains, with no fork and no ring. routing.stet
// explains the words.
import ./harness { Harness }
import ./routing { Group, Routing }

// A group at one of a cable's two ends, which are numbered 0 and 1.
data EndGroup { end: Int, group: Group }

// A bundle is known by its group at each end.
type Bundle = [EndGroup; 2]

pub fn gather(edit harness: Harness, routing: Routing) {
  for ribbon in 0..harness.ribbons.size {
    (from, to) = (harness.ribbons[ribbon].from, harness.ribbons[ribbon].to)
    var bundles = Map<Int, Bundle>()
    for network in harness.lanes(from) {
      bundles[network] = [
        EndGroup { end: 0, group: routing.group_at(from, network) },
        EndGroup { end: 1, group: routing.group_at(to, network) },
      ]
    }

    order = line_up(bundles.values()) else continue
    harness.sort_lanes(from, network => {
      order.position(bundles[network]) else panic("the order has every bundle")
    })
  }
}

type Groups { members: Map<EndGroup, List<Bundle>> = Map() }

fn Groups.is_link(self, bundle: Bundle) -> Bool { bundle.all(group => @members[group].size > 1) }

// Takes the bundle in each lane, and returns an order in which each group's bundles are side by
// side, if there is one. Lanes that are like that already keep their order.
fn line_up(lanes: [Bundle]) -> Set<Bundle>? {
  bundles = Set.of(lanes)
  var groups = Groups {}
  for bundle in bundles {
    for group in bundle { groups.members.get_or_insert(group, []).push(bundle) }
  }

  var inside_chains = Set<EndGroup>()
  for group, members in groups.members {
    links = members.count(bundle => groups.is_link(bundle))
    if links > 2 { return none }
    if links == 2 { inside_chains.add(group) }
  }

  var order = Set<Bundle>()
  for bundle in bundles {
    can_start = not groups.is_link(bundle) and not bundle.any(group => inside_chains.has(group))
    if can_start and not order.has(bundle) { groups.add_chain(edit order, bundle) }
  }

  // A ring has no end to start from, so it's been left out.
  if order.size == bundles.size { order } else { none }
}

// Adds one group after another, and ends each with its link to the next.
fn Groups.add_chain(self, edit order: Set<Bundle>, start: Bundle) {
  var next: List<Bundle> = [start]
  while next.last() is some(last) {
    order.extend(next)
    next = (@members[last[0]] + @members[last[1]])
      .filter(bundle => not order.has(bundle))
      .sorted_by(bundle => @is_link(bundle))
  }
}
