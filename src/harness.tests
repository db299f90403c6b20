import ./sample_labs { Parts, lab_of }
import ./setup { Setup }

fn harness_of(parts: Parts) -> Harness { Setup(lab_of(parts)).harness }

test "a cable has a lane for each network that either end allows" {
  harness = harness_of([:cable(0, 0b0011, 1, 0b1001), :open_port(1, 0b0100)])
  expect [0, 1, 2].map(port => harness.lanes(port)) == [[0, 1, 3], [0, 1, 3], [2]]
}

test "reordering one end of a cable reorders the other" {
  var harness = harness_of([:trunk(0, 1, 0b1111)])
  harness.sort_lanes(1, network => network % 2)
  expect harness.lanes(0) == [0, 2, 1, 3]
  harness.exchange(0, 0, 1, 3)
  expect harness.lanes(1) == [2, 1, 0, 3]
}

test "a hairpin's far end is upside down" {
  var harness = harness_of([:trunk(0, 0, 0b0111)])
  expect harness.lanes(1) == [2, 1, 0]
  harness.sort_lanes(1, network => network % 2)
  expect harness.lanes(1) == [2, 0, 1] and harness.lanes(0) == [1, 0, 2]
}

test "a strand is found in the lane that lists it" (parts: Parts) {
  Setup { lab, harness, .. } = Setup(lab_of(parts))
  for port in 0..lab.ports.size {
    for lane, network in harness.lanes(port) { expect harness.lane_of(port, network) == lane }
  }
}
