// Cuts some devices out of a lab, so that the rest can be laid out as a lab of its own.
import ./lab { Cable, Lab, Port }

// Devices, ports and cables keep their order, but not their positions. Networks keep both, and so
// their colors. `ports` has the position in the whole lab of each of the excerpt's ports.
pub data Excerpt { lab: Lab, ports: List<Size> }

// The devices' cables go with them, and so do the ports at both ends of those. It has no needs.
pub fn Excerpt.new(whole: Lab, left_out: Set<Int>) -> Excerpt {
  peers = whole.peers()
  devices = Selection(List.filled_by(whole.devices.size, device => not left_out.has(device)))
  ports = Selection(List.filled_by(whole.ports.size, port => {
    not left_out.has(whole.ports[port].device)
      and not (peers[port] is some(peer) and left_out.has(whole.ports[peer].device))
  }))

  lab = Lab {
    title: whole.title,
    networks: whole.networks,
    hidden: whole.hidden,
    devices: devices.kept.map(device => whole.devices[device]),
    ports: ports.kept.map(port => {
      device =
        devices.positions[whole.ports[port].device] else panic("a kept port's device is kept")
      Port { ..whole.ports[port], device }
    }),
    cables: whole.cables.filter_map(cable => {
      Cable { from: try ports.positions[cable.from], to: try ports.positions[cable.to] }
    }),
  }

  Excerpt { lab, ports: ports.kept }
}

// Some of a list's items. `kept` has their old positions, and `positions` has each item's new one.
type Selection { kept: List<Size>, positions: List<Size?> }

fn Selection.new(is_kept: [Bool]) -> Selection {
  var kept = List<Size>(), positions = List<Size?>()
  for item in 0..is_kept.size {
    positions.push(if is_kept[item] { kept.size } else { none })
    if is_kept[item] { kept.push(item) }
  }

  Selection { kept, positions }
}
