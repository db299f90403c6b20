// All of a lab's ribbons, and the lane that each strand has at each port.
import ./lab { Lab }
import ./ribbon { Ribbon }
import ./walls { Walls }

// A ribbon that goes around a hairpin arrives with its top strand at the bottom.
data RibbonEnd { ribbon: Size = 0, is_upside_down: Bool = false }

pub type Harness { pub readonly ribbons: List<Ribbon>, ends: List<RibbonEnd> }

// The strands start in the order in which their networks were declared.
pub fn Harness.new(lab: Lab, walls: Walls) -> Harness {
  var ribbons = List<Ribbon>(), ends = List.filled(lab.ports.size, RibbonEnd {})
  for port, socket in walls.sockets {
    peer = socket.peer else port
    if peer < port { continue }
    ends[port] = RibbonEnd { ribbon: ribbons.size }
    ends[peer] = RibbonEnd { ribbon: ribbons.size, is_upside_down: walls.is_hairpin(port) }
    ribbons.push(Ribbon(lab, port, peer))
  }

  Harness { ribbons, ends }
}

pub fn Harness.ribbon_at(self, port: Int) -> Size { @ends[port].ribbon }

// Lists the networks in a port's lanes, from top to bottom.
pub fn Harness.lanes(self, port: Int) -> List<Int> {
  networks = @ribbons[@ends[port].ribbon].networks
  if @ends[port].is_upside_down { networks.reversed() } else { networks }
}

pub fn Harness.lane_of(self, port: Int, network: Int) -> Int {
  networks = @ribbons[@ends[port].ribbon].networks
  lane = networks.find(network) else panic("the network has a strand at this port")
  if @ends[port].is_upside_down { networks.size - 1 - lane } else { lane }
}

// Sorts a port's lanes from top to bottom by their networks' keys. Ties stay as they are.
pub fn Harness.sort_lanes<K: Ordered>(edit self, port: Int, key: fn(Int) -> K) {
  end = @ends[port]
  edit ribbon = @ribbons[end.ribbon]
  if end.is_upside_down { ribbon.turn_over() }
  ribbon.sort_by(key)
  if end.is_upside_down { ribbon.turn_over() }
}

pub fn Harness.exchange(edit self, ribbon: Size, first: Size, middle: Size, end: Size) {
  @ribbons[ribbon].exchange(first, middle, end)
}
