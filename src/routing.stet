// Says where each strand goes in each device, and so which strands belong together. Ordering,
// untangling and gathering all work from this, and use these words.
//
// Whatever the order of the strands:
// - Twins are networks that exactly the same ports allow, in the whole lab.
// - A group is the strands at one port that go on to the same other ports of its device. A strand
//   that stops at the port is in a group with only its twins.
// - A bundle is the strands of one cable that share a group at both of its ends.
//
// In a given order:
// - A run is a stretch of neighboring strands of one group. The aim is one run for each group.
// - A bunch is what untangling moves as one piece: a run, or one network with its twins.
import ./lab { Lab }
import ./walls { Walls }
import ./wiring { Route }

// Only groups at the same port can be compared.
pub type Group = going_on(number: Int) | stopping(first_twin: Int)

pub type Routing {
  pub readonly lab: read Lab,
  pub readonly walls: read Walls,
  routes_by_device: List<Map<Int, Route>>,
  first_twins: List<Int>,
}

pub fn Routing.new(lab: Lab, walls: Walls) -> Routing {
  routes_by_device = List.filled_by(lab.devices.size, device => wiring.routes(lab, walls, device))
  Routing { lab, walls, routes_by_device, first_twins: lab.first_twins() }
}

// Returns none if no port of the device allows the network.
pub fn Routing.route(self, device: Int, network: Int) -> read Route? {
  @routes_by_device[device].get(network)
}

// The route that a strand takes from this port, or none if it stops there.
pub fn Routing.route_from(self, port: Int, network: Int) -> read Route? {
  route = try @route(@lab.ports[port].device, network)
  if route.goes_on_from(port) { route } else { none }
}

// Of the network and its twins, the one that was declared first.
pub fn Routing.first_twin(self, network: Int) -> Int { @first_twins[network] }

pub fn Routing.group_at(self, port: Int, network: Int) -> Group {
  route = @route_from(port, network) else return :stopping(@first_twin(network))
  :going_on(route.group_number)
}
