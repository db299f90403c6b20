import ./lab { Lab }
import ./measures { crossings_in, runs_of_exits }
import ./sample_labs { Parts, lab_of }
import ./setup { Setup }

// Returns the strands with only their twins put side by side, and then untangled.
fn before_and_after(lab: Lab) -> (Setup, Setup) {
  setup = Setup(lab)
  routing = Routing(lab, setup.walls)
  var before = setup
  for port in 0..lab.ports.size {
    before.harness.sort_lanes(port, network => routing.first_twin(network))
  }

  var after = before
  untangle(edit after.harness, routing)
  (before, after)
}

test "a crossing is chased out along a path, where no single swap would help" {
  lab = lab_of([
    :trunk(0, 1, 0b11),
    :trunk(1, 2, 0b11),
    :trunk(2, 3, 0b11),
    :trunk(3, 4, 0b10),
    :trunk(3, 5, 0b01),
  ])

  (before, after) = before_and_after(lab)
  expect crossings_in(before) == 1 and crossings_in(after) == 0
}

test "strands that leave together are swapped as one bunch" {
  lab = lab_of([
    :trunk(0, 1, 0b1111),
    :trunk(1, 2, 0b1100),
    :trunk(1, 3, 0b0011),
    :open_port(2, 0b0100),
    :open_port(3, 0b0001),
  ])

  (before, after) = before_and_after(lab)
  expect crossings_in(before) == 4 and crossings_in(after) == 0
}

test "no strands are parted, and a crossing is only added to join some" (parts: Parts) {
  lab = lab_of(parts)
  (before, after) = before_and_after(lab)
  var runs_joined = 0
  for port in 0..lab.ports.size {
    joined = runs_of_exits(lab, port, before.harness.lanes(port)).size
      - runs_of_exits(lab, port, after.harness.lanes(port)).size
    expect joined >= 0
    runs_joined += joined
  }

  expect crossings_in(after) <= crossings_in(before) + runs_joined
}
