// Orders the strands in each cable, so that those that leave a device together stay together and
// few of them cross. routing.stet says what twins, groups, bundles, runs and bunches are.
import ./gathering
import ./harness { Harness }
import ./lab { Lab }
import ./placement { Placement }
import ./routing { Routing }
import ./untangling
import ./walls { Walls }

const pass_count = 3

// It's more than the height of any wall.
const far_away = 1 << 40

pub fn order_strands(lab: Lab, placement: Placement, walls: Walls) -> Harness {
  proved require lab.has_sound_cabling(), walls.follows_cabling(lab)
  claim every cable in lab.cables { result.carries(lab, walls, cable) }

  routing = Routing(lab, walls)
  var harness = Harness(lab, walls)

  // Twins start side by side, and no later step parts them.
  for port in 0..lab.ports.size {
    harness.sort_lanes(port, network => routing.first_twin(network))
  }

  // Combing a port copies the order from deeper in its device, so a pass carries one order along
  // the whole of a path. Strands that it has no reason to move keep their order from the pass
  // before.
  devices = placement.columns.flatten()
  for _ in 0..pass_count {
    for device in devices {
      for port in walls.ports(device, :right) { comb(edit harness, routing, port) }
    }

    for device in devices.reversed() {
      for port in walls.ports(device, :left) { comb(edit harness, routing, port) }
    }
  }

  // Gathering takes no notice of crossings. Untangling first leaves it less to move, and untangling
  // afterward removes what it can of those that were added.
  untangling.untangle(edit harness, routing)
  gathering.gather(edit harness, routing)
  untangling.untangle(edit harness, routing)
  prove every cable in lab.cables { harness.carries(lab, walls, cable) } by {
    harness.carries_if_it_fits(lab, walls, cable)
  }

  harness
}

// Where a strand goes in a device, as a key to sort by.
data Destination { mean_bearing: F64, group_number: Int, lane_bearing: Int }

Destination is Ordered

// Sorts a port's strands by where they go in its device. Those of one group end up side by side, in
// the order that they have at one of their exits.
fn comb(edit harness: Harness, routing: Routing, port: Int) {
  var destinations = Map<Int, Destination>()
  var previous = Destination { mean_bearing: -F64.infinity(), group_number: 0, lane_bearing: 0 }
  for network in harness.lanes(port) {
    // A strand that ends at this port crosses nothing here, so it follows the one above it.
    previous = destination(harness, routing, port, network)
      else Destination { ..previous, lane_bearing: Int.max_value() }
    destinations[network] = previous
  }

  harness.sort_lanes(port, network => destinations[network])
}

fn destination(harness: Harness, routing: Routing, port: Int, network: Int) -> Destination? {
  route = try routing.route_from(port, network)
  walls = routing.walls
  exits = route.ports().filter(other => other != port)
  guide = route.branches[Int(walls.sockets[port].side.opposite())].trunk else exits[0]
  guide_y = walls.sockets[guide].lane_y(harness.lane_of(guide, network))
  total = exits.sum(exit => bearing(walls, port, exit, walls.sockets[exit].middle()))
  Destination {
    mean_bearing: F64(total) / F64(exits.size),
    group_number: route.group_number,
    lane_bearing: bearing(walls, port, guide, guide_y),
  }
}

// Ranks the points on a device's walls as they're seen from `port`: first up its own wall, then
// down the far wall, and then back up its own. Strands that keep to this order don't cross.
fn bearing(walls: Walls, port: Int, exit: Int, y: Int) -> Int {
  (here, there) = (walls.sockets[port], walls.sockets[exit])
  if there.side != here.side {
    y
  } else if there.top < here.top {
    -far_away - y
  } else {
    far_away - y
  }
}
