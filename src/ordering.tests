import ./measures { crossings_in, has_good_order, runs_of_exits }
import ./sample_labs { Parts, lab_of }
import ./setup { Setup }

fn ordered(lab: Lab) -> Setup {
  setup = Setup(lab)
  Setup { ..setup, harness: order_strands(lab, setup.placement, setup.walls) }
}

test "strands that leave together lie together, from the start of their path" {
  lab = lab_of([
    :trunk(0, 1, 0b1111),
    :trunk(1, 2, 0b1111),
    :trunk(2, 3, 0b1111),
    :trunk(3, 4, 0b1010),
    :trunk(3, 5, 0b0101),
  ])

  setup = ordered(lab)
  expect [0, 2, 4].all(port => setup.harness.lanes(port) == [1, 3, 0, 2])
  expect crossings_in(setup) == 0
}

test "strands that join are ordered by where they came from" {
  lab = lab_of([
    :trunk(0, 1, 0b1010),
    :trunk(0, 1, 0b0101),
    :trunk(1, 2, 0b1111),
    :trunk(2, 3, 0b1111),
  ])
  expect crossings_in(ordered(lab)) == 0
}

test "strands stay together at one end when the other end has no need to part them" {
  lab = lab_of([
    :trunk(0, 1, 0b1111),
    :open_port(0, 0b0101),
    :open_port(1, 0b1000),
    :open_port(1, 0b1100),
  ])
  harness = ordered(lab).harness
  expect (harness.lane_of(0, 0) - harness.lane_of(0, 2)).abs() == 1
}

test "strands that have to change sides cross just once" {
  lab = lab_of([
    :trunk(0, 1, 0b01),
    :trunk(0, 1, 0b10),
    :trunk(1, 2, 0b11),
    :trunk(2, 3, 0b11),
    :trunk(3, 4, 0b10),
    :trunk(3, 5, 0b01),
  ])

  expect crossings_in(ordered(lab)) == 1
}

test "strands don't cross on their way around a loop" {
  lab = lab_of([:trunk(0, 1, 0b111), :trunk(1, 2, 0b111), :trunk(2, 0, 0b111)])
  expect crossings_in(ordered(lab)) == 0
}

test "networks that the same ports allow are side by side in every cable" (parts: Parts) {
  var lab = lab_of(parts)
  lab.networks.push(lab.networks[0])
  twin = lab.networks.size - 1
  for edit port in lab.ports {
    if port.allowed.has(0) { port.allowed.add(twin) }
  }

  footprints = List.filled_by(lab.networks.size, n => lab.ports.map(port => port.allowed.has(n)))
  for ribbon in ordered(lab).harness.ribbons {
    runs = ribbon.networks
      .map(network => footprints[network])
      .chunks_by(ports => ports)
      .map(run => run[0])
    expect Set.of(runs).size == runs.size
  }
}

// Both ends can't always have their way, since a cable has one order.
test "strands that leave by the same ports are side by side, at one end of a cable at least" (
  parts: Parts,
) {
  lab = lab_of(parts)
  harness = ordered(lab).harness
  for ribbon in harness.ribbons {
    runs_at_ends =
      [ribbon.from, ribbon.to].map(port => runs_of_exits(lab, port, harness.lanes(port)))

    // An end where every strand stops doesn't count.
    expect runs_at_ends.all(runs => runs.is_empty())
      or runs_at_ends.any(runs => not runs.is_empty() and Set.of(runs).size == runs.size)
  }
}

fn suits_every_end(lab: Lab, ends: [Size], lanes: [Int]) -> Bool {
  ends.all(port => {
    runs = runs_of_exits(lab, port, lanes)
    Set.of(runs).size == runs.size
  })
}

test "strands that leave together are only parted if no order of their cable suits both ends" (
  parts: Parts,
) {
  lab = lab_of(parts)
  for ribbon in ordered(lab).harness.ribbons {
    ends = [ribbon.from, ribbon.to]
    expect suits_every_end(lab, ends, ribbon.networks)
      == has_good_order(ribbon.networks, lanes => suits_every_end(lab, ends, lanes))
  }
}
