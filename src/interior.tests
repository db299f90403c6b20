import ./placement { place }
import ./sample_labs { Parts, lab_of }
import ./walls { arrange }

// The lines of a device's first network, in a box 100 wide whose middle is at y = 0.
fn lines_in(parts: Parts, device: Int) -> Lines {
  lab = lab_of(parts)
  walls = arrange(lab, place(lab))
  interior = Interior(lab, walls, Harness(lab, walls), device)
  interior.lines(interior.wires[0], [0, 100], 0)
}

test "a network on one port has nowhere to go" { expect lines_in([:trunk(0, 1, 1)], 0) == Lines {} }

test "a network on two ports of one wall turns back, with no fork" {
  expect lines_in([:trunk(0, 1, 1), :trunk(0, 2, 1)], 0)
    == Lines { path: "M100 -19H85Q80 -19 80 -14V14Q80 19 85 19H100" }
}

test "a network on both walls has a trunk, which forks where it meets a bus" {
  expect lines_in([:trunk(0, 1, 1), :trunk(1, 2, 1), :trunk(1, 3, 1)], 1) == Lines {
    path: "M80 -19V14Q80 19 85 19H100M0 0H20C36 0 53 -19 69 -19H100",
    forks: [Point { x: 80, y: -19 }],
  }
}

test "a port that blocks a network isn't wired to it" {
  expect lines_in([:cable(0, 1, 1, 0), :trunk(1, 2, 1)], 1) == Lines {}
}
