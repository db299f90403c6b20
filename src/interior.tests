import random
import ./sample_labs { Parts, lab_of, tag_width }
import ./setup { Setup }

// The lines of a device's first network, in a box 100 wide whose middle is at y = 0.
fn lines_in(parts: Parts, device: Int) -> Lines {
  Setup { lab, walls, harness, .. } = Setup(lab_of(parts))
  interior = Interior(lab, walls, harness, device, tag_width)
  interior.lines(interior.wires[0], [0, 100], 0)
}

test "a network on one port has nowhere to go" { expect lines_in([:trunk(0, 1, 1)], 0) == Lines {} }

test "a network on two ports of one wall turns back, with no fork" {
  expect lines_in([:trunk(0, 1, 1), :trunk(0, 2, 1)], 0)
    == Lines { path: "M100 -19H84Q79 -19 79 -14V14Q79 19 84 19H100" }
}

test "a network on both walls has a trunk, which forks where it meets a bus" {
  expect lines_in([:trunk(0, 1, 1), :trunk(1, 2, 1), :trunk(1, 3, 1)], 1) == Lines {
    path: "M79 -19V14Q79 19 84 19H100M0 0H21C36 0 53 -19 68 -19H100",
    forks: [Point { x: 79, y: -19 }],
  }
}

test "a port that blocks a network isn't wired to it" {
  expect lines_in([:cable(0, 1, 1, 0), :trunk(1, 2, 1)], 1) == Lines {}
}

// Reads a path as straight segments. Taking each curve as its chord changes no crossing.
fn segments(path: Str) -> List<(Point, Point)> {
  var spaced = "{path}", found = List<(Point, Point)>(), at = Point { x: 0, y: 0 }
  for letter in ["M", "H", "V", "Q", "C"] { spaced = spaced.replace(letter, ";{letter} ") }
  for command in spaced.split(';').list()[1..] {
    numbers = command.words().filter_map(word => word.to_int())
    last = numbers[numbers.size - 1]
    next = match command[0] {
      'H' => Point { x: last, y: at.y }
      'V' => Point { x: at.x, y: last }
      else => Point { x: numbers[numbers.size - 2], y: last }
    }

    if command[0] != 'M' { found.push((at, next)) }
    at = next
  }

  found
}

fn straddles(line: (Point, Point), other: (Point, Point)) -> Bool {
  (a, b) = line
  turns = [other.0, other.1].map(c => (b.x - a.x) * (c.y - a.y) - (b.y - a.y) * (c.x - a.x))
  turns[0].sign() * turns[1].sign() < 0
}

test "the crossings that the ordering counts are the ones that are drawn" (parts: Parts, seed: u8) {
  var setup = Setup(lab_of(parts)), rng = random.new(seed)
  for port in 0..setup.lab.ports.size {
    keys = setup.lab.networks.map(_ => rng.next())
    setup.harness.sort_lanes(port, network => keys[network])
  }

  Setup { lab, walls, harness, .. } = setup
  for device in 0..lab.devices.size {
    interior = Interior(lab, walls, harness, device, tag_width)
    drawn =
      interior.wires.map(wire => segments(interior.lines(wire, [0, interior.least_width], 0).path))
    for a in 0..drawn.size {
      for b in 0..a {
        count = drawn[a].sum(
          one => drawn[b].count(other => straddles(one, other) and straddles(other, one))
        )
        expect count == wiring.crossings(interior.wires[a], interior.wires[b])
      }
    }
  }
}
