// All of a lab's ribbons, and the lane that each strand has at each port.
import ./lab { Cable, Lab }
import ./ribbon { Ribbon }
import ./walls { Walls }

// A ribbon that goes around a hairpin arrives with its top strand at the bottom.
data RibbonEnd { ribbon: Size = 0, is_upside_down: Bool = false }

pub type Harness {
  pub readonly ribbons: List<Ribbon>,
  ends: List<RibbonEnd>,
  at_first: ProofOnly<List<Ribbon>>,
}
  // However the strands are reordered, each stays in the ribbon that it started in.
  claim @ribbons.size == @at_first.size
  claim every at, ribbon in @ribbons { ribbon.is_reordering_of(@at_first[at]) }

// Whether each port has its own cable's ribbon, which the two ends of a hairpin read opposite ways.
pub spec fn Harness.fits(self, lab: Lab, walls: Walls) -> Bool {
  @ends.size == walls.sockets.size
    and every port in 0..@ends.size { is_plugged_in(lab, walls, @at_first, @ends, port) }
}

spec fn is_plugged_in(
  lab: Lab,
  walls: Walls,
  ribbons: [Ribbon],
  ends: [RibbonEnd],
  port: Int,
) -> Bool {
  socket = walls.sockets.get(port) else return false
  peer = if socket.peer is some(other) { Int(other) } else { port }
  ends.get(port) is some(near)
    and ends.get(peer) is some(far)
    and walls.sockets.get(peer) is some(far_socket)
    and ribbons.get(near.ribbon) is some(ribbon)
    and ribbon.was_made_for(lab, min(port, peer), max(port, peer))
    and near.ribbon == far.ribbon
    and near.is_upside_down == (peer < port and socket.side == far_socket.side)
}

// The strands start in the order in which their networks were declared.
pub fn Harness.new(lab: Lab, walls: Walls) -> Harness {
  proved require lab.has_sound_cabling(), walls.follows_cabling(lab)
  claim result.fits(lab, walls)

  // Peers point at each other, so a cable's earlier port can set up both of its ends.
  prove every port, socket in walls.sockets {
    if socket.peer is some(peer) {
      peer != port and peer < walls.sockets.size and walls.sockets[peer].peer == port
    }
  }

  var ribbons = List<Ribbon>(), ends = List.filled(lab.ports.size, RibbonEnd {})
  for port, socket in walls.sockets {
    invariant every other, found in walls.sockets {
      if other < port or (found.peer is some(peer) and peer < port) {
        is_plugged_in(lab, walls, ribbons, ends, other)
      }
    }

    peer = socket.peer else port
    if peer < port { continue }
    ends[port] = RibbonEnd { ribbon: ribbons.size }
    ends[peer] = RibbonEnd { ribbon: ribbons.size, is_upside_down: walls.is_hairpin(port) }
    ribbons.push(Ribbon(lab, port, peer))
  }

  Harness { at_first: proof_only(ribbons), ribbons, ends }
}

pub fn Harness.ribbon_at(self, port: Int) -> Size { @ends[port].ribbon }

spec fn Harness.order_at(self, port: Int) -> [Int] {
  end = @ends.get(port) else return []
  ribbon = @ribbons.get(end.ribbon) else return []
  if end.is_upside_down { ribbon.networks.reversed() } else { ribbon.networks }
}

// Lists the networks in a port's lanes, from top to bottom.
pub fn Harness.lanes(self, port: Int) -> List<Int> {
  claim result == @order_at(port)

  networks = @ribbons[@ends[port].ribbon].networks
  if @ends[port].is_upside_down { networks.reversed() } else { networks }
}

pub fn Harness.lane_of(self, port: Int, network: Int) -> Int {
  claim @order_at(port).get(result) == network

  networks = @ribbons[@ends[port].ribbon].networks
  lane = networks.find(network) else panic("the network has a strand at this port")
  if @ends[port].is_upside_down { networks.size - 1 - lane } else { lane }
}

// Both ports of the cable have just that cable's strands, and no two change places between them.
pub spec fn Harness.carries(self, lab: Lab, walls: Walls, cable: Cable) -> Bool {
  (near, far) = (@order_at(cable.from), @order_at(cable.to))
  lab.are_strands_between(cable.from, cable.to, near)
    and walls.sockets.get(cable.from) is some(near_socket)
    and walls.sockets.get(cable.to) is some(far_socket)
    and far == if near_socket.side == far_socket.side { near.reversed() } else { near }
}

pub proof fn Harness.carries_if_it_fits(self, lab: Lab, walls: Walls, cable: Cable) {
  require lab.has_sound_cabling(), walls.follows_cabling(lab), @fits(lab, walls)
  require lab.cables.has(cable)
  claim @carries(lab, walls, cable)

  prove lab.are_strands_between(cable.from, cable.to, @ribbons[@ends[cable.from].ribbon].networks)
}

// Sorts a port's lanes from top to bottom by their networks' keys. Ties stay as they are.
pub fn Harness.sort_lanes<K: Ordered>(edit self, port: Int, key: fn(Int) -> K) {
  end = @ends[port]
  edit ribbon = @ribbons[end.ribbon]
  if end.is_upside_down { ribbon.turn_over() }
  ribbon.sort_by(key)
  if end.is_upside_down { ribbon.turn_over() }
}

pub fn Harness.exchange(edit self, ribbon: Size, first: Size, middle: Size, end: Size) {
  @ribbons[ribbon].exchange(first, middle, end)
}
