import ./sample_labs { Parts, device_count, lab_of }

fn columns_for(cables: [(Int, Int)]) -> List<List<Int>> {
  place(lab_of(cables.map(((a, b)) => :trunk(a, b, 0)))).columns
}

test "every device has one spot, and no cable skips a column" (parts: Parts) {
  lab = lab_of(parts)
  placement = place(lab)
  expect placement.columns.flatten().sorted() == List.filled_by(device_count, device => Int(device))
  for device, spot in placement.spots { expect placement.columns[spot.column][spot.row] == device }
  for cable in lab.cables {
    [from, to] = [cable.from, cable.to].map(port => placement.spots[lab.ports[port].device]) else {
      panic("a cable has two ends")
    }

    expect (from.column - to.column).abs() <= 1
  }
}

test "a tree grows from its first device, and its cables don't cross" {
  expect columns_for([(0, 1), (0, 2), (2, 3), (1, 4), (2, 5)]) == [[0], [1, 2], [4, 3, 5]]
}

test "groups that no cable joins are stacked" {
  expect columns_for([(0, 3), (1, 2), (2, 5)]) == [[0, 1, 4], [3, 2], [5]]
}

test "two spines go on either side of their leaves, where no cables cross" {
  expect columns_for([(0, 2), (0, 3), (0, 4), (0, 5), (1, 2), (1, 3), (1, 4), (1, 5)])
    == [[0], [2, 3, 4, 5], [1]]
}

test "clutter counts crossings, and cables that reach around a device" {
  placement = Placement.of([[0, 1, 2], [3, 4]])
  expect placement.clutter([[3], [4], [4], [0], [1, 2]]) == 0
  expect placement.clutter([[4], [3], [3], [1, 2], [0]]) == 4
  expect placement.clutter([[2], [], [0], [4], [3]]) == 4
}

expect place(Lab {}).columns.is_empty()
