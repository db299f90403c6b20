// Builds labs from generated values, for the tests of other modules.
import ./lab { Cable, Lab, Network, Port }

// There are few devices and networks, so that loops, parallel cables and disagreements are common.
pub const device_count = 6
pub const network_count = 4

// This is what the picture gives their two-digit IDs.
pub const tag_width = 20

pub type DeviceNumber = Int where 0 <= it < device_count

// Bit n is set if network n is allowed.
pub type NetworkBits = Int where 0 <= it < 1 << network_count

pub type Part =
  | trunk(DeviceNumber, DeviceNumber, NetworkBits)
  | cable(DeviceNumber, NetworkBits, DeviceNumber, NetworkBits)
  | open_port(DeviceNumber, NetworkBits)

pub type Parts = List<Part> where it.size <= 14

pub fn lab_of(parts: Parts) -> Lab {
  var lab = Lab {
    networks: List.filled_by(network_count, network => Network { id: 10 * (network + 1) }),
    devices: List.filled_by(device_count, device => "d{device}"),
  }

  for part in parts {
    match part {
      :trunk(a, b, bits) => add_cable(edit lab, a, bits, b, bits)
      :cable(a, a_bits, b, b_bits) => add_cable(edit lab, a, a_bits, b, b_bits)
      :open_port(device, bits) => add_port(edit lab, device, bits)
    }
  }

  lab
}

fn add_cable(edit lab: Lab, a: Size, a_bits: Int, b: Size, b_bits: Int) {
  lab.cables.push(Cable { from: lab.ports.size, to: lab.ports.size + 1 })
  add_port(edit lab, a, a_bits)
  add_port(edit lab, b, b_bits)
}

fn add_port(edit lab: Lab, device: Size, bits: Int) {
  var allowed = Set<Int>()
  for network in 0..network_count {
    if ((bits >> network) & 1) == 1 { allowed.add(network) }
  }

  lab.ports.push(Port { device, name: "p{lab.ports.size}", allowed })
}
