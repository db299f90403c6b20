// The lab as it's cabled and configured, and the rule for where a network can travel.
// Networks, devices, ports and cables are known by their positions in the Lab's lists.

// `id` is the number that the lab's ports use for the network, such as its VLAN ID.
pub data Network { id: Int, label: Text = "" }

pub data Port { device: Size, name: Text, allowed: Set<Int> }

// The two ports that a cable joins.
pub data Cable { from: Size, to: Size }

pub data Lab {
  networks: List<Network> = [],
  devices: List<Text> = [],
  ports: List<Port> = [],
  cables: List<Cable> = [],
}

// The network has to reach from one device to the other.
pub data Need { network: Int, from: Size, to: Size }

// All that the user wrote: the whole lab, and what it has to do.
pub data Description { title: Text = "", lab: Lab = Lab {}, needs: List<Need> = [] }

pub spec fn Cable.joins(self, a: Int, b: Int) -> Bool {
  (@from == a and @to == b) or (@from == b and @to == a)
}

pub spec fn Cable.ends_at(self, port: Int) -> Bool { @from == port or @to == port }

pub spec fn Lab.is_port_of(self, port: Int, device: Int) -> Bool {
  @ports.get(port) is some(found) and found.device == device
}

// Each cable joins two different ports of the lab, and no port has two cables.
pub spec fn Lab.has_sound_cabling(self) -> Bool {
  every later, cable in @cables {
    cable.from < @ports.size
      and cable.to < @ports.size
      and cable.from != cable.to
      and every earlier in 0..later {
        not @cables[earlier].ends_at(cable.from) and not @cables[earlier].ends_at(cable.to)
      }
  }
}

// Whether `peer` is at the other end of the port's cable, or is none because there's no cable.
pub spec fn Lab.is_peer(self, port: Int, peer: Size?) -> Bool {
  if peer is some(other) {
    any cable in @cables { cable.joins(port, other) }
  } else {
    every cable in @cables { not cable.ends_at(port) }
  }
}

// What becomes of one network on one cable.
pub type Passage = absent | whole | broken(Break)

// The two ports that disagree about a network.
pub data Break { allowed_at: Size, blocked_at: Size }

pub fn Lab.allows(self, port: Size, network: Int) -> Bool { @ports[port].allowed.has(network) }

pub fn Lab.passage(self, cable: Cable, network: Int) -> Passage {
  spec from_allows = @ports[cable.from].allowed.has(network)
  spec to_allows = @ports[cable.to].allowed.has(network)
  claim (result is :whole) == (from_allows and to_allows)
  claim (result is :broken(_)) == (from_allows != to_allows)

  // A break never sends anyone to mend the wrong port.
  claim if result is :broken(found) {
    @ports[found.allowed_at].allowed.has(network)
      and not @ports[found.blocked_at].allowed.has(network)
      and [cable.from, cable.to].has(found.allowed_at)
      and [cable.from, cable.to].has(found.blocked_at)
  }

  match (@allows(cable.from, network), @allows(cable.to, network)) {
    (true, true) => :whole
    (true, false) => :broken(Break { allowed_at: cable.from, blocked_at: cable.to })
    (false, true) => :broken(Break { allowed_at: cable.to, blocked_at: cable.from })
    (false, false) => :absent
  }
}

// Whether a break names the two ports of this cable, and blames the one that lacks the network.
spec fn Lab.is_break_on(self, cable: Cable, network: Int, place: Break) -> Bool {
  cable.joins(place.allowed_at, place.blocked_at)
    and @ports.get(place.allowed_at) is some(allowing)
    and @ports.get(place.blocked_at) is some(blocking)
    and allowing.allowed.has(network)
    and not blocking.allowed.has(network)
}

// Lists every place where a network breaks, in the order of the cables.
pub fn Lab.breaks(self, network: Int) -> List<Break> {
  spec disagreeing = @cables.filter(cable => {
    @ports[cable.from].allowed.has(network) != @ports[cable.to].allowed.has(network)
  })

  claim result.size == disagreeing.size
  claim every at, place in result { @is_break_on(disagreeing[at], network, place) }

  @cables.filter_map(cable => if @passage(cable, network) is :broken(found) { found } else { none })
}

// Whether the labs have the same cabling, and allow this network on the same ports.
pub spec fn Lab.agrees_on(self, other: Lab, network: Int) -> Bool {
  @devices == other.devices
    and @cables == other.cables
    and @ports.size == other.ports.size
    and every at, port in @ports {
      port.device == other.ports[at].device
        and port.allowed.has(network) == other.ports[at].allowed.has(network)
    }
}

// Returns a port's name as a cable line spells it, such as core:1.
pub fn Lab.port_name(self, port: Size) -> Text {
  "{@devices[@ports[port].device]}:{@ports[port].name}"
}

// For each network, returns the first one that's allowed on exactly the same ports.
pub fn Lab.first_twins(self) -> List<Int> {
  var footprints = List.filled(@networks.size, List<Int>())
  for index, port in @ports {
    for network in port.allowed { footprints[network].push(index) }
  }

  var firsts = Map<List<Int>, Int>()
  List.filled_by(footprints.size, network => firsts.get_or_insert(footprints[network], network))
}

// For each port, returns the port at the other end of its cable, if it has one.
pub fn Lab.peers(self) -> List<Size?> {
  claim result.size == @ports.size
  claim every port, peer in result { @is_peer(port, peer) }

  var peers = List<Size?>.filled(@ports.size, none)
  for cable in @cables {
    peers[cable.from] = cable.to
    peers[cable.to] = cable.from
  }

  peers
}

// Whether the list has each network that either port allows exactly once, and nothing else.
pub spec fn Lab.are_strands_between(self, from: Int, to: Int, strands: [Int]) -> Bool {
  @ports.get(from) is some(near)
    and @ports.get(to) is some(far)
    and strands.all_distinct(network => network)
    and every network: Int {
      strands.has(network)
        == (0 <= network < @networks.size
          and (near.allowed.has(network) or far.allowed.has(network)))
    }
}

// The networks that have a strand, whole or broken, between two ports. For a port with no cable,
// pass it as both.
pub fn Lab.networks_between(self, from: Size, to: Size) -> List<Int> {
  require from < @ports.size, to < @ports.size
  claim @are_strands_between(from, to, result)
  claim every i in 1..result.size { result[i - 1] < result[i] }

  var found = List<Int>()
  for network in 0..@networks.size {
    if @allows(from, network) or @allows(to, network) { found.push(network) }
  }

  found
}

// So hiding some networks doesn't change another's breaks.
pub proof fn breaks_ignore_other_networks(lab: Lab, other: Lab, network: Int) {
  require lab.has_sound_cabling(), lab.agrees_on(other, network)
  claim if lab.breaks(network) returns ours {
    if other.breaks(network) returns theirs { ours == theirs }
  }
}
