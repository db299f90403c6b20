// Makes the part of a lab that gets drawn into a lab of its own, so that the diagram needn't know
// of hidden networks or of devices that are left out.
import ./lab { Cable, Lab, Port }
import ./view { View }

// Devices, ports and cables keep their order, but not their positions. Networks keep both, and so
// their colors. `ports` has the position in the whole lab of each of the excerpt's ports.
pub data Excerpt { lab: Lab, ports: List<Size> }

spec fn is_on_kept_device(whole: Lab, left_out: Set<Int>, port: Int) -> Bool {
  whole.ports.get(port) is some(found) and not left_out.has(found.device)
}

spec fn keeps_cable(whole: Lab, left_out: Set<Int>, cable: Cable) -> Bool {
  is_on_kept_device(whole, left_out, cable.from) and is_on_kept_device(whole, left_out, cable.to)
}

spec fn keeps_port(whole: Lab, left_out: Set<Int>, port: Int) -> Bool {
  is_on_kept_device(whole, left_out, port) and every cable in whole.cables {
    not cable.ends_at(port) or keeps_cable(whole, left_out, cable)
  }
}

// Takes the hidden networks off every port, and leaves out these devices. Their cables go with
// them, and so do the ports at both ends of those.
pub fn Excerpt.new(view: View, left_out: Set<Int>) -> Excerpt {
  proved require view.described.lab.has_sound_cabling()
  spec whole = view.described.lab
  spec devices_kept = range_list(0, whole.devices.size).filter(device => not left_out.has(device))
  spec cables_kept = whole.cables.filter(cable => keeps_cable(whole, left_out, cable))
  claim result.lab.networks == whole.networks, result.lab.has_sound_cabling()
  claim result.lab.devices.size == devices_kept.size
  claim every at, device in devices_kept { result.lab.devices[at] == whole.devices[device] }

  // A port that's kept has the same name and shown networks, and is on the same device.
  claim result.ports.size == result.lab.ports.size, result.ports.all_distinct(port => port)
  claim every port in 0..whole.ports.size {
    result.ports.has(port) == keeps_port(whole, left_out, port)
  }

  claim every at, port in result.lab.ports {
    original = whole.ports[result.ports[at]]
    port.name == original.name and devices_kept[port.device] == original.device
  }

  claim every at, port in result.lab.ports {
    every network: Int {
      port.allowed.has(network)
        == (whole.ports[result.ports[at]].allowed.has(network) and not view.hidden.has(network))
    }
  }

  // A cable that's kept joins the same ports.
  claim result.lab.cables.size == cables_kept.size
  claim every at, cable in result.lab.cables {
    result.ports[cable.from] == cables_kept[at].from
      and result.ports[cable.to] == cables_kept[at].to
  }

  source = view.lab()
  peers = source.peers()
  devices = Selection(List.filled_by(source.devices.size, device => not left_out.has(device)))
  ports = Selection(List.filled_by(source.ports.size, port => {
    not left_out.has(source.ports[port].device)
      and not (peers[port] is some(peer) and left_out.has(source.ports[peer].device))
  }))

  prove every cable in source.cables {
    (ports.positions[cable.from] is not none and ports.positions[cable.to] is not none)
      == keeps_cable(source, left_out, cable)
  }

  lab = Lab {
    networks: source.networks,
    devices: devices.kept.map(device => source.devices[device]),
    ports: ports.kept.map(port => {
      Port { device, name, allowed } = source.ports[port]
      Port {
        device: devices.positions[device] else panic("a kept port's device is kept"),
        name,
        allowed: allowed.difference(view.hidden),
      }
    }),
    cables: source.cables.filter_map(cable => {
      Cable { from: try ports.positions[cable.from], to: try ports.positions[cable.to] }
    }),
  }

  Excerpt { lab, ports: ports.kept }
}

// Some of a list's items. `kept` has their old positions, and `positions` has each item's new one.
type Selection { kept: List<Size>, positions: List<Size?> }

fn Selection.new(is_kept: [Bool]) -> Selection {
  claim result.kept == range_list(0, is_kept.size).filter(item => is_kept[item])
  claim result.positions.size == is_kept.size
  claim every at, item in result.kept { item < is_kept.size and result.positions[item] == at }
  claim every item, position in result.positions {
    (position is not none) == is_kept[item]
      and if position is some(at) { at < result.kept.size and result.kept[at] == item }
  }

  var kept = List<Size>(), positions = List<Size?>()
  for item in 0..is_kept.size {
    positions.push(if is_kept[item] { kept.size } else { none })
    if is_kept[item] { kept.push(item) }
  }

  Selection { kept, positions }
}
