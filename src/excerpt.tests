import ./parse { parse }
import ./sample_labs { DeviceNumber, Parts, lab_of }

test "a device takes its cables with it, and the ports that they plugged into" {
  whole = parse("""
    network 10
    device gone
      port 1 10
      port open 10
    device switch
      port 1 10
      port 2 none
      port open none
    device host
      port 1 none
    cable gone:1 switch:1
    cable host:1 switch:2
    """).lab

  lab = parse("""
    network 10
    device switch
      port 2 none
      port open none
    device host
      port 1 none
    cable host:1 switch:2
    """).lab

  expect Excerpt(whole, Set.of([0])) == Excerpt { lab, ports: [3, 4, 5] }
}

test "with no device left out, the excerpt is the whole lab" (parts: Parts) {
  expect Excerpt(lab_of(parts), Set()).lab == lab_of(parts)
}

test "an excerpt has the ports of the parts that touch no device that's left out" (
  parts: Parts,
  left_out: List<DeviceNumber>,
) {
  rest = lab_of(parts.filter(part => match part {
    :trunk(a, b, _) | :cable(a, _, b, _) => not left_out.has(a) and not left_out.has(b)
    :open_port(device, _) => not left_out.has(device)
  }))

  whole = lab_of(parts)
  Excerpt { lab, ports } = Excerpt(whole, Set.of(left_out.map(device => Int(device))))
  expect lab.devices == whole.devices.filter(name => not left_out.any(n => name == "d{n}"))
  expect lab.cables == rest.cables
  expect lab.ports.size == rest.ports.size and ports.size == rest.ports.size
  for at, port in rest.ports {
    expect lab.devices[lab.ports[at].device] == rest.devices[port.device]
    expect lab.ports[at].allowed == port.allowed
    expect lab.port_name(at) == whole.port_name(ports[at])
  }
}
