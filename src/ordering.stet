// Orders the strands in each cable, so that those that leave a device together stay together and
// few of them cross.
import ./gathering
import ./harness { Harness }
import ./lab { Lab }
import ./placement { Placement }
import ./untangling
import ./walls { Side, Walls }
import ./wiring { Route }

const pass_count = 3

// It's more than the height of any wall.
const far_away = 1 << 40

pub fn order_strands(lab: Lab, placement: Placement, walls: Walls) -> Harness {
  proved require lab.has_sound_cabling(), walls.follows_cabling(lab)
  claim every cable in lab.cables { result.carries(lab, walls, cable) }

  routes = List.filled_by(lab.devices.size, device => wiring.routes(lab, walls, device))
  var harness = Harness(lab, walls)

  // Twins start side by side, and no later step parts them.
  twins = lab.first_twins()
  for port in 0..lab.ports.size { harness.sort_lanes(port, network => twins[network]) }

  // Combing a port copies the order from deeper in its device, so a pass carries one order along
  // the whole of a path. Strands that it has no reason to move keep their order from the pass
  // before.
  devices = placement.columns.flatten()
  for _ in 0..pass_count {
    for device in devices {
      comb_wall(edit harness, walls, routes[device], device, :right)
    }

    for device in devices.reversed() {
      comb_wall(edit harness, walls, routes[device], device, :left)
    }
  }

  // Gathering takes no notice of crossings. Untangling first leaves it less to move, and untangling
  // afterward removes what it can of those that were added.
  untangling.untangle(edit harness, lab, walls, routes, twins)
  gathering.gather(edit harness, lab, routes, twins)
  untangling.untangle(edit harness, lab, walls, routes, twins)
  prove every cable in lab.cables { harness.carries(lab, walls, cable) } by {
    harness.carries_if_it_fits(lab, walls, cable)
  }

  harness
}

fn comb_wall(
  edit harness: Harness,
  walls: Walls,
  routes: Map<Int, Route>,
  device: Int,
  side: Side,
) {
  for port in walls.ports(device, side) { comb(edit harness, walls, routes, port) }
}

// Sorts a port's strands by where they go in its device. Those of one group end up side by
// side, in the order that they have at one of their exits.
data Destination { mean_bearing: F64, group: Int, lane_bearing: Int }

Destination is Ordered

fn comb(edit harness: Harness, walls: Walls, routes: Map<Int, Route>, port: Int) {
  var destinations = Map<Int, Destination>()
  var previous = Destination { mean_bearing: -F64.infinity(), group: 0, lane_bearing: 0 }
  for network in harness.lanes(port) {
    // A strand that ends at this port crosses nothing here, so it follows the one above it.
    previous = destination(harness, walls, routes, port, network)
      else Destination { ..previous, lane_bearing: Int.max_value() }
    destinations[network] = previous
  }

  harness.sort_lanes(port, network => destinations[network])
}

fn destination(
  harness: Harness,
  walls: Walls,
  routes: Map<Int, Route>,
  port: Int,
  network: Int,
) -> Destination? {
  route = try routes.get(network)
  if not route.goes_on_from(port) { return none }

  exits = route.ports().filter(other => other != port)
  guide = route.branches[Int(walls.sockets[port].side.opposite())].trunk else exits[0]
  guide_y = walls.sockets[guide].lane_y(harness.lane_of(guide, network))
  total = exits.sum(exit => bearing(walls, port, exit, walls.sockets[exit].middle()))
  Destination {
    mean_bearing: F64(total) / F64(exits.size),
    group: route.group,
    lane_bearing: bearing(walls, port, guide, guide_y),
  }
}

// Ranks the points on a device's walls as they're seen from `port`: first up its own wall, then
// down the far wall, and then back up its own. Strands that keep to this order don't cross.
fn bearing(walls: Walls, port: Int, exit: Int, y: Int) -> Int {
  (here, there) = (walls.sockets[port], walls.sockets[exit])
  if there.side != here.side {
    y
  } else if there.top < here.top {
    -far_away - y
  } else {
    far_away - y
  }
}
