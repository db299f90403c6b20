// Puts each port on the left or the right wall of its device, in an order that lets the cables
// leave without tangling.
import ./lab { Lab }
import ./placement { Placement }

// A port has a lane for each strand of its cable. Sizes are in pixels.
pub const lane_height = 12
const port_gap = 26

pub type Side = left | right

pub fn Side.opposite(self) -> Side {
  if self is :left { :right } else { :left }
}

// The direction along x that leads out of the device.
pub fn Side.outward(self) -> Int {
  if self is :left { -1 } else { 1 }
}

// Where a port is. `top` is measured down from the middle of its wall.
pub data Socket { side: Side = :right, top: Int = 0, height: Int, peer: Size? }

pub fn Socket.middle(self) -> Int { @top + @height / 2 }

// How far the middle of a lane is below the top of its port.
pub fn lane_middle(lane: Int) -> Int { lane * lane_height + lane_height / 2 }

pub fn Socket.lane_y(self, lane: Int) -> Int { @top + lane_middle(lane) }

pub data Walls { sockets: List<Socket>, by_device: List<[List<Int>; 2]> }

// Lists a wall's ports from top to bottom.
pub fn Walls.ports(self, device: Int, side: Side) -> [Int] { @by_device[device][Int(side)] }

pub fn Walls.all_ports(self, device: Int) -> List<Int> { @by_device[device].flatten() }

// Whether the port's cable turns back, to end on a wall that faces the same way in the same column.
pub fn Walls.is_hairpin(self, port: Int) -> Bool {
  @sockets[port].peer is some(peer) and @sockets[peer].side == @sockets[port].side
}

// Each port has a socket, which knows the other end of its cable.
pub spec fn Walls.follows_cabling(self, lab: Lab) -> Bool {
  @sockets.size == lab.ports.size
    and every port, socket in @sockets { lab.is_peer(port, socket.peer) }
}

// Where a port's cable goes. A wall has its ports in this order.
type Heading = up | across | same_device | nowhere | down

pub fn arrange(lab: Lab, placement: Placement) -> Walls {
  claim result.follows_cabling(lab)

  peers = lab.peers()
  var walls = Walls {
    sockets: List.filled_by(lab.ports.size, port => {
      lanes = lab.networks_between(port, peers[port] else port).size
      Socket { height: max(lanes, 1) * lane_height, peer: peers[port] }
    }),
    by_device: List.filled(lab.devices.size, [List<Int>(), List<Int>()]),
  }

  // Ports that could be on either wall go last, to the one that has fewer.
  ports = List.filled_by(lab.ports.size, port => Int(port))
  sides = ports.map(port => side_toward_peer(lab, placement, port, peers[port] else port))
  for port in ports.sorted_by(port => sides[port] is none) {
    edit device = walls.by_device[lab.ports[port].device]
    emptier: Side = if device[0].size < device[1].size { :left } else { :right }
    loop_side = if peers[port] is some(peer) and peer < port {
      walls.sockets[peer].side
    } else {
      emptier
    }

    side = sides[port] else loop_side
    device[Int(side)].push(port)
    walls.sockets[port].side = side
  }

  for edit device in walls.by_device {
    for edit wall in device {
      wall.sort_by(port => rank_on_wall(lab, placement, port, peers[port]))
      stack(wall, edit walls.sockets)
    }
  }

  walls
}

// Returns none if the port's cable doesn't lead to another device.
fn side_toward_peer(lab: Lab, placement: Placement, port: Int, peer: Int) -> Side? {
  here = placement.spots[lab.ports[port].device]
  there = placement.spots[lab.ports[peer].device]
  if here == there { return none }

  // Nothing is in the way to the left of the first column.
  if there.column < here.column or there.column == 0 and here.column == 0 { :left } else { :right }
}

// Cables between the same two devices run side by side, and hairpins nest.
fn rank_on_wall(lab: Lab, placement: Placement, port: Int, peer: Size?) -> (Int, Int, Int) {
  other = peer else return (Int(Heading.nowhere), 0, 0)
  here = placement.spots[lab.ports[port].device]
  there = placement.spots[lab.ports[other].device]
  cable = min(port, other)
  if there.column != here.column { return (Int(Heading.across), there.row, cable) }
  if there.row < here.row { return (Int(Heading.up), -there.row, -cable) }
  if there.row > here.row { return (Int(Heading.down), -there.row, cable) }
  (Int(Heading.same_device), 0, cable)
}

fn stack(wall: [Int], edit sockets: [Socket]) {
  var top = (port_gap - wall.sum(port => sockets[port].height + port_gap)) / 2
  for port in wall {
    sockets[port].top = top
    top += sockets[port].height + port_gap
  }
}
