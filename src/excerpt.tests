import ./lab { Description }
import ./parse { parse }
import ./sample_labs { DeviceNumber, Parts, lab_of }

fn excerpt_of(lab: Lab, left_out: Set<Int>, hidden: Set<Int> = Set()) -> Excerpt {
  described = Description { lab }
  Excerpt(View { described, hidden }, left_out)
}

test "a device takes its cables with it, and the ports that they plugged into" {
  whole = parse("""
    network 10
    device gone
      port 1 10
      port open 10
    device switch
      port 1 10
      port 2 none
      port open none
    device host
      port 1 none
    cable gone:1 switch:1
    cable host:1 switch:2
    """).lab

  lab = parse("""
    network 10
    device switch
      port 2 none
      port open none
    device host
      port 1 none
    cable host:1 switch:2
    """).lab

  expect excerpt_of(whole, Set.of([0])) == Excerpt { lab, ports: [3, 4, 5] }
}

test "with no device left out, the excerpt is the whole lab" (parts: Parts) {
  expect excerpt_of(lab_of(parts), Set()).lab == lab_of(parts)
}

test "a hidden network is taken off every port, and keeps its place among the networks" {
  whole = lab_of([:cable(0, 0b0111, 1, 0b0010), :open_port(1, 0b1010)])
  expect excerpt_of(whole, Set(), hidden: Set.of([1])).lab
    == lab_of([:cable(0, 0b0101, 1, 0b0000), :open_port(1, 0b1000)])
}

test "an excerpt has the ports of the parts that touch no device that's left out" (
  parts: Parts,
  left_out: List<DeviceNumber>,
) {
  rest = lab_of(parts.filter(part => match part {
    :trunk(a, b, _) | :cable(a, _, b, _) => not left_out.has(a) and not left_out.has(b)
    :open_port(device, _) => not left_out.has(device)
  }))

  whole = lab_of(parts)
  Excerpt { lab, ports } = excerpt_of(whole, Set.of(left_out.map(device => Int(device))))
  expect lab.devices == whole.devices.filter(name => not left_out.any(n => name == "d{n}"))
  expect lab.cables == rest.cables
  expect lab.ports.size == rest.ports.size and ports.size == rest.ports.size
  for at, port in rest.ports {
    expect lab.devices[lab.ports[at].device] == rest.devices[port.device]
    expect lab.ports[at].allowed == port.allowed
    expect lab.port_name(at) == whole.port_name(ports[at])
  }
}
