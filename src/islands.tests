import ./parse { parse }
import ./sample_labs { Parts, lab_of, network_count }

const chain = """
  network 10 reaches everywhere
  network 20 is blocked at c
  network 30 is only on ports with no cable
  network 40 is allowed nowhere
  device a
    port east 10 20
    port open 30
  device b
    port west 10 20
    port east 10 20
  device c
    port west 10
    port open 20 30
  cable a:east b:west
  cable b:east c:west
  """

expect islands(parse(chain).lab, 0) == [[0, 1, 2]]
expect islands(parse(chain).lab, 1) == [[0, 1], [2]]
expect islands(parse(chain).lab, 2) == [[0], [2]]
expect islands(parse(chain).lab, 3).is_empty()

test "a break doesn't split a network that has another way around" {
  lab = parse(chain + "\nport back 20\ndevice d\nport 1 20\nport 2 20\ncable c:back d:1").lab
  expect islands(lab, 1) == [[0, 1], [2, 3]]

  ring = parse(chain.replace("port open 30", "port open 20") + "\ncable a:open c:open").lab
  expect ring.breaks(1).size == 1 and islands(ring, 1) == [[0, 1, 2]]
}

// Follows a frame that's flooded from one device, in the words of the spec.
fn flood(lab: Lab, network: Int, start: Int) -> List<Int> {
  var reached = Set.of([start])
  for _ in lab.devices {
    for cable in lab.cables {
      ends = [cable.from, cable.to].map(port => lab.ports[port])
      if ends.all(end => end.allowed.has(network)) and ends.any(end => reached.has(end.device)) {
        for end in ends { reached.add(end.device) }
      }
    }
  }

  reached.keys().sorted()
}

test "the islands are the places that a flooded frame reaches" (parts: Parts) {
  lab = lab_of(parts)
  for network in 0..network_count {
    var expected = List<List<Int>>()
    for port in lab.ports {
      if port.allowed.has(network) { expected.push_unique(flood(lab, network, port.device)) }
    }

    expect islands(lab, network) == expected.sorted()
  }
}
