import ./sample_labs { lab_of }
import ./setup { Setup }

test "strands that go on to the same ports are a group, and one that stops is only with its twins" {
  // At port 1, networks 0 and 1 go on. They aren't twins, since only 0 reaches device 3.
  parts: sample_labs.Parts = [:trunk(0, 1, 0b1111), :trunk(1, 2, 0b0011), :trunk(2, 3, 0b0001)]
  Setup { lab, walls, .. } = Setup(lab_of(parts))
  routing = Routing(lab, walls)
  expect [0, 1, 2, 3].map(network => routing.group_at(0, network))
    == [:stopping(0), :stopping(1), :stopping(2), :stopping(2)]
  expect [0, 1, 2, 3].map(network => routing.group_at(1, network))
    == [:going_on(0), :going_on(0), :stopping(2), :stopping(2)]
}
