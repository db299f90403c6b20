// Works out where a network can travel, and so which islands it forms.
import ./excerpt { Excerpt }
import ./lab { Lab }
import ./view { View }

// The device that has this port, provided that the port allows the network or is listed in `also`.
pub spec fn open_end(lab: Lab, port: Size, network: Int, also: [Int]) -> Size? {
  found = try lab.ports.get(port)
  if found.allowed.has(network) or also.has(port) { found.device } else { none }
}

// Whether the network can get from device a to device b over the lab's first `count` cables. It
// either does without the last of those, or crosses it once, in one direction or the other.
// The ports in `also` are taken to allow the network too.
pub spec fn can_travel_with(
  lab: Lab,
  network: Int,
  count: Int,
  a: Int,
  b: Int,
  also: [Int],
) -> Bool {
  cable = lab.cables.get(count - 1) else return a == b
  can_travel_with(lab, network, count - 1, a, b, also)
    or (open_end(lab, cable.from, network, also) is some(near)
      and open_end(lab, cable.to, network, also) is some(far)
      and ((can_travel_with(lab, network, count - 1, a, near, also)
          and can_travel_with(lab, network, count - 1, far, b, also))
        or (can_travel_with(lab, network, count - 1, a, far, also)
          and can_travel_with(lab, network, count - 1, near, b, also))))
}

// The same, in the lab as it is.
pub spec fn can_travel(lab: Lab, network: Int, count: Int, a: Int, b: Int) -> Bool {
  can_travel_with(lab, network, count, a, b, [])
}

spec fn has_network(lab: Lab, network: Int, device: Int) -> Bool {
  any port in lab.ports { port.device == device and port.allowed.has(network) }
}

// Every island has exactly one first device, so counting those counts the islands.
spec fn is_first_of_island(lab: Lab, network: Int, device: Int) -> Bool {
  has_network(lab, network, device) and every earlier in 0..device {
    not can_travel(lab, network, lab.cables.size, earlier, device)
  }
}

proof fn travel_needs_the_network(lab: Lab, network: Int, count: Int, a: Int, b: Int) {
  claim if a != b and can_travel_with(lab, network, count, a, b, []) {
    has_network(lab, network, a) and has_network(lab, network, b)
  }
}

// For each device, returns the first device that the network can travel to from there.
pub fn first_reachable(lab: Lab, network: Int) -> List<Int> {
  spec size = lab.devices.size
  claim result.size == size
  claim every a in 0..size { 0 <= result[a] <= a and result[result[a]] == result[a] }
  claim every a in 0..size {
    every b in 0..size {
      (result[a] == result[b]) == can_travel(lab, network, lab.cables.size, a, b)
    }
  }

  var firsts = List.filled_by(lab.devices.size, device => Int(device))
  for done, cable in lab.cables {
    invariant every a in 0..size {
      every b in 0..size {
        (firsts[a] == firsts[b]) == can_travel(lab, network, done, a, b)
      }
    }

    if lab.passage(cable, network) is :whole {
      near = firsts[lab.ports[cable.from].device]
      far = firsts[lab.ports[cable.to].device]
      if near != far {
        firsts = firsts.map(first => if first == max(near, far) { min(near, far) } else { first })
      }
    }
  }

  firsts
}

// Says for each device whether any of its ports allows the network.
fn members(lab: Lab, network: Int) -> List<Bool> {
  claim result.size == lab.devices.size
  claim every device in 0..result.size { result[device] == has_network(lab, network, device) }

  var is_member = List.filled(lab.devices.size, false)
  for port in lab.ports {
    if port.allowed.has(network) { is_member[port.device] = true }
  }

  is_member
}

// Returns the devices of each island.
pub fn islands(lab: Lab, network: Int) -> List<List<Int>> {
  claim result.size
    == range_list(0, lab.devices.size).count(device => is_first_of_island(lab, network, device))

  // An island holds all the devices that the network can travel to from there, and no others.
  claim every island in result {
    every a in island {
      every b in 0..lab.devices.size {
        island.has(b) == can_travel(lab, network, lab.cables.size, a, b)
      }
    }
  }

  // Each device that has the network is in exactly one island, and no other device is in any.
  claim every device in 0..lab.devices.size {
    result.any(island => island.has(device)) == has_network(lab, network, device)
  }

  claim every later, island in result {
    every earlier in 0..later {
      every device in island { not result[earlier].has(device) }
    }
  }

  // Two devices share an island exactly when the report would call a need between them met.
  claim every a in 0..lab.devices.size {
    every b in 0..lab.devices.size {
      a == b
        or result.any(island => island.has(a) and island.has(b))
          == can_travel(lab, network, lab.cables.size, a, b)
    }
  }

  // No island is empty, or lists a device twice.
  claim every island in result {
    not island.is_empty()
      and island.all_distinct(device => device)
      and every device in island { 0 <= device < lab.devices.size }
  }

  firsts = first_reachable(lab, network)
  is_member = members(lab, network)
  devices = List.filled_by(lab.devices.size, device => Int(device))
  prove every device in 0..lab.devices.size { is_member[device] == is_member[firsts[device]] } by {
    travel_needs_the_network(lab, network, lab.cables.size, firsts[device], device)
  }

  starts = devices.filter(device => is_member[device] and firsts[device] == device)
  found = starts.map(first => devices.filter(device => firsts[device] == first))

  // The prover only finds this by itself after a long search.
  prove every island in found { island.all_distinct(device => device) }
  prove every device in 0..lab.devices.size { is_member[device] == starts.has(firsts[device]) }
  prove every a in 0..lab.devices.size {
    every b in 0..lab.devices.size {
      if a != b and firsts[a] == firsts[b] { is_member[a] }
    }
  }

  found
}

proof fn travel_ignores_other_networks(
  lab: Lab,
  other: Lab,
  network: Int,
  count: Int,
  a: Int,
  b: Int,
  also: [Int],
) {
  require lab.agrees_on(other, network)
  claim can_travel_with(lab, network, count, a, b, also)
    == can_travel_with(other, network, count, a, b, also)
}

// The legend is worked out from the whole lab, and the diagram from an excerpt that lacks the
// hidden networks. The claims on `islands` put them wholly in terms of `has_network` and
// `can_travel`, so a shown network has the same ones in both.
pub proof fn hiding_leaves_the_rest_alone(view: View, network: Int, a: Int, b: Int) {
  spec lab = view.described.lab

  require lab.has_sound_cabling(), not view.hidden.has(network)

  claim if Excerpt(view, Set()) returns drawn {
    lab.agrees_on(drawn.lab, network)
      and has_network(drawn.lab, network, a) == has_network(lab, network, a)
      and can_travel(drawn.lab, network, lab.cables.size, a, b)
        == can_travel(lab, network, lab.cables.size, a, b)
  }

  if Excerpt(view, Set()) returns drawn {
    travel_ignores_other_networks(lab, drawn.lab, network, lab.cables.size, a, b, [])
  }
}
