// Puts the strands that leave together side by side at both ends of a cable, if any order does.
//
// Where a group at one end partly overlaps a group at the other, the strands that they share link
// them, and have to lie between the rest of the two. A group has only two edges, so there's an
// order just when the links join the groups in chains, with no fork and no ring.
import ./harness { Harness }
import ./lab { Lab }
import ./wiring { Route }

// The strands that leave together at one end of a cable.
data Group { end: Int, number: Int }

// The strands that have the same group at each end.
type Bundle = [Group; 2]

// `routes` is indexed by device, and `twins` comes from `Lab.first_twins`.
pub fn gather(edit harness: Harness, lab: Lab, routes: [Map<Int, Route>], twins: [Int]) {
  for ribbon in 0..harness.ribbons.size {
    ports = [harness.ribbons[ribbon].from, harness.ribbons[ribbon].to]
    var bundles = Map<Int, Bundle>()
    for network in harness.lanes(ports[0]) {
      // A strand that stops at a port belongs only with its twins there.
      alone = -1 - twins[network]
      groups = ports.map(port => wiring.group_at(lab, routes, port, network) else alone)
      bundles[network] = [Group { end: 0, number: groups[0] }, Group { end: 1, number: groups[1] }]
    }

    order = line_up(bundles.values()) else continue
    harness.sort_lanes(ports[0], network => {
      order.position(bundles[network]) else panic("the order has every bundle")
    })
  }
}

type Groups { members: Map<Group, List<Bundle>> = Map() }

fn Groups.is_link(self, bundle: Bundle) -> Bool { bundle.all(group => @members[group].size > 1) }

// Takes the bundle in each lane, and returns an order in which each group's bundles are side by
// side, if there is one. Lanes that are like that already keep their order.
fn line_up(lanes: [Bundle]) -> Set<Bundle>? {
  bundles = Set.of(lanes)
  var groups = Groups {}
  for bundle in bundles {
    for group in bundle { groups.members.get_or_insert(group, []).push(bundle) }
  }

  var inside_chains = Set<Group>()
  for group, members in groups.members {
    links = members.count(bundle => groups.is_link(bundle))
    if links > 2 { return none }
    if links == 2 { inside_chains.add(group) }
  }

  var order = Set<Bundle>()
  for bundle in bundles {
    can_start = not groups.is_link(bundle) and not bundle.any(group => inside_chains.has(group))
    if can_start and not order.has(bundle) { groups.add_chain(edit order, bundle) }
  }

  // A ring has no end to start from, so it's been left out.
  if order.size == bundles.size { order } else { none }
}

// Adds one group after another, and ends each with its link to the next.
fn Groups.add_chain(self, edit order: Set<Bundle>, start: Bundle) {
  var next: List<Bundle> = [start]
  while next.last() is some(last) {
    order.extend(next)
    next = (@members[last[0]] + @members[last[1]])
      .filter(bundle => not order.has(bundle))
      .sorted_by(bundle => @is_link(bundle))
  }
}
