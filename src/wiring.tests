import ./sample_labs { Parts, lab_of }
import ./setup { Setup }

// Counts the crossings of networks 0 and 1 in a device, after turning over the lanes of some ports.
fn crossings_after_turning(parts: Parts, device: Int, turned_ports: [Int]) -> Int {
  var setup = Setup(lab_of(parts))
  for port in turned_ports { setup.harness.sort_lanes(port, network => -network) }
  Setup { lab, walls, harness, .. } = setup
  found = routes(lab, walls, device)
  crossings(found[0].wire(0, walls, harness), found[1].wire(1, walls, harness))
}

test "strands that pass straight through cross only if their order changes" {
  parts: Parts = [:trunk(0, 1, 0b11), :trunk(1, 2, 0b11)]
  expect crossings_after_turning(parts, 1, []) == 0
  expect crossings_after_turning(parts, 1, [2]) == 1
}

test "strands that turn back cross unless they nest" {
  parts: Parts = [:trunk(0, 1, 0b11), :trunk(0, 2, 0b11)]
  expect crossings_after_turning(parts, 0, []) == 1
  expect crossings_after_turning(parts, 0, [2]) == 0
}

test "strands that part cross if each heads for the other's side" {
  parts: Parts = [:trunk(0, 1, 0b11), :trunk(1, 2, 0b01), :trunk(1, 3, 0b10)]
  expect crossings_after_turning(parts, 1, []) == 0
  expect crossings_after_turning(parts, 1, [1]) == 1
}

test "a route has just the ports that allow its network, and a trunk if it needs one" (
  parts: Parts,
) {
  Setup { lab, walls, .. } = Setup(lab_of(parts))
  for device in 0..lab.devices.size {
    found = routes(lab, walls, device)
    for network in 0..lab.networks.size {
      route = found.get(network) else Route {}
      expect route.ports() == walls.all_ports(device).filter(port => lab.allows(port, network))
      needs_trunk = route.branches.all(branch => not branch.ports.is_empty())
      for branch in route.branches {
        expect (branch.trunk is some(port) and branch.ports.has(port)) == needs_trunk
      }
    }
  }
}
