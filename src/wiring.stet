// How strands run inside a device. Along each wall, a network's ports are joined by a vertical bus.
// If it has ports on both walls, one trunk curves across the middle to join the two.
//
//     left wall          right wall
//         ---+           +-----
//            |       .---+-----
//         ---+------'    |
//                        +-----
import ./harness { Harness }
import ./lab { Lab }
import ./walls { Side, Walls }

// The ports on one wall that allow a network, from top to bottom, and the one that the trunk meets.
pub data Branch { ports: List<Int> = [], trunk: Int? = none }

// A network's way through a device. It doesn't depend on the order of the strands. Networks that
// use the same ports of the device leave it together, and have the same `group_number`.
pub data Route { branches: [Branch; 2] = [Branch {}, Branch {}], group_number: Int = 0 }

pub fn Route.ports(self) -> List<Int> { @branches[0].ports + @branches[1].ports }

// Whether the network comes in at this port and goes on to another.
pub fn Route.goes_on_from(self, port: Int) -> Bool {
  @branches.any(branch => branch.ports.has(port)) and @branches.sum(branch => branch.ports.size) > 1
}

// Returns the route of each network that the device has.
pub fn routes(lab: Lab, walls: Walls, device: Int) -> Map<Int, Route> {
  var found = Map<Int, Route>()
  for port in walls.all_ports(device) {
    for network in lab.ports[port].allowed {
      found.get_or_insert(network, Route {}).branches[Int(walls.sockets[port].side)].ports
        .push(port)
    }
  }

  var groups = Map<List<Int>, Int>()
  for _, edit route in found {
    route.choose_trunk(walls)
    route.group_number = groups.get_or_insert(route.ports(), groups.size)
  }

  found
}

// On each wall, the trunk meets the port that has the most lanes, and then the one nearest the
// middle. Networks that share ports tend to choose the same ones, and so cross the device together.
fn Route.choose_trunk(edit self, walls: Walls) {
  if @branches.any(branch => branch.ports.is_empty()) { return }
  for edit branch in @branches {
    branch.trunk = branch.ports.min_by(port => {
      (-walls.sockets[port].height, walls.sockets[port].middle().abs())
    })
  }
}

// A Branch with its lanes filled in. Each y is measured from the middle of the wall. `spread` is
// the length of the bus for each port that it serves.
pub data Bus { ys: List<Int>, trunk_y: Int?, spread: F64 }

pub data Wire { network: Int, buses: [Bus; 2] }

pub fn Wire.bus(self, side: Side) -> read Bus { @buses[Int(side)] }

pub fn Route.wire(self, network: Int, walls: Walls, harness: Harness) -> Wire {
  left = @branches[0].bus(network, walls, harness)
  right = @branches[1].bus(network, walls, harness)
  Wire { network, buses: [left, right] }
}

fn Branch.bus(self, network: Int, walls: Walls, harness: Harness) -> Bus {
  ys = @ports.map(port => walls.sockets[port].lane_y(harness.lane_of(port, network)))
  if ys.is_empty() { return Bus { ys, trunk_y: none, spread: 0 } }

  length = walls.sockets[@ports[ys.size - 1]].middle() - walls.sockets[@ports[0]].middle()
  trunk_y = if @trunk is some(trunk) and @ports.find(trunk) is some(at) { ys[at] } else { none }
  Bus { trunk_y, spread: F64(length) / F64(ys.size), ys }
}

pub fn Bus.top(self) -> Int { @ys[0] }

pub fn Bus.bottom(self) -> Int { @ys[@ys.size - 1] }

// Buses are laid in this order, starting at the wall. A strand has to cross every bus between the
// wall and its own, so short ones that serve many ports come first. Which of two comes first must
// depend on no third strand, or `crossings` couldn't look at just two.
pub fn Bus.depth(self) -> (F64, Int) { (@spread, -@top()) }

fn Bus.spans(self, y: Int) -> Bool { @top() < y < @bottom() }

fn bus_crossings(a: Bus, b: Bus) -> Int {
  if a.ys.is_empty() or b.ys.is_empty() { return 0 }
  near = if a.depth() < b.depth() { a } else { b }
  far = if a.depth() < b.depth() { b } else { a }
  far.ys.count(y => near.spans(y)) + Int(near.trunk_y is some(y) and far.spans(y))
}

// How many times two networks' strands cross in the picture of a device.
pub fn crossings(a: Wire, b: Wire) -> Int {
  trunks_cross = a.bus(:left).trunk_y is some(a_left)
    and a.bus(:right).trunk_y is some(a_right)
    and b.bus(:left).trunk_y is some(b_left)
    and b.bus(:right).trunk_y is some(b_right)
    and (a_left < b_left) != (a_right < b_right)

  Int(trunks_cross) + Side.all.sum(side => bus_crossings(a.bus(side), b.bus(side)))
}
