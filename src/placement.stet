// Places the devices in columns. A device's column is its distance in cables from a starting point,
// so every cable stays in one column or goes to the next, and never has to pass a device.
import graph { Graph }
import ./lab { Lab }

// The searches below try less as a lab grows, so that a large one still takes only seconds. Effort
// is counted in devices and cable ends visited, so the picture is the same on every machine.
const effort_for_starts = 100_000
const effort_for_swaps = 5_000_000
const sweep_count = 3

pub data Spot { column: Int = 0, row: Int = 0 }

// `columns` lists devices from top to bottom, and `spots` says where each device is in it.
pub data Placement { columns: List<List<Int>>, spots: List<Spot> }

fn Placement.of(take columns: List<List<Int>>) -> Placement {
  var placement = Placement {
    spots: List.filled(columns.sum(column => column.size), Spot {}),
    columns,
  }

  for column in 0..placement.columns.size { placement.update_spots(column) }
  placement
}

fn Placement.update_spots(edit self, column: Int) {
  for row, device in @columns[column] { @spots[device] = Spot { column, row } }
}

// Groups of devices that no cable joins are placed separately, one below another.
pub fn place(lab: Lab) -> Placement {
  var neighbors = List.filled(lab.devices.size, List<Int>())
  for cable in lab.cables {
    (a, b) = (lab.ports[cable.from].device, lab.ports[cable.to].device)
    if a != b {
      neighbors[a].push(b)
      neighbors[b].push(a)
    }
  }

  var columns = List<List<Int>>()
  for group in Graph.of_lists(neighbors).connected_components().to_lists() {
    // Within a group, a device is known by its position in `group`, which is in ascending order.
    local_neighbors = group.map(device => {
      neighbors[device].map(other => Int(group.partition_point(member => member < other)))
    })

    for index, column in place_group(local_neighbors).columns {
      if index == columns.size { columns.push([]) }
      columns[index].extend(column.map(member => group[member]))
    }
  }

  Placement.of(columns)
}

// Tries starting from each device, and from each pair that a cable joins, such as two core
// switches. A tie goes to the device that was declared first.
fn place_group(neighbors: [List<Int>]) -> Placement {
  size = neighbors.sum(others => 1 + others.size)
  var starts: List<List<Int>> = List.filled_by(neighbors.size, device => [Int(device)])
  for device, others in neighbors {
    for other in Set.of(others) {
      if other > device { starts.push([device, other]) }
    }
  }

  starts.truncate(1 + effort_for_starts / size)
  candidates = starts.map(start => {
    var placement = spread_from(start, neighbors)
    for _ in 0..sweep_count { placement.sweep(neighbors) }
    placement.swap_while_better(neighbors, effort_for_swaps / starts.size / size)
    placement
  })

  candidates.min_by(placement => placement.clutter(neighbors)) else panic("a group has a device")
}

fn spread_from(start: [Int], neighbors: [List<Int>]) -> Placement {
  var columns = List<List<Int>>(), seen = Set.of(start), column = copy start
  while not column.is_empty() {
    var next = List<Int>()
    for device in column {
      for other in neighbors[device] {
        if not seen.has(other) {
          seen.add(other)
          next.push(other)
        }
      }
    }

    columns.push(replace(edit column, next))
  }

  Placement.of(columns)
}

// Sorts each column by where its devices' neighbors are, going left and then right.
fn Placement.sweep(edit self, neighbors: [List<Int>]) {
  for column in reverse 1..@columns.size { @sort_toward(column - 1, column, neighbors) }
  for column in 1..@columns.size { @sort_toward(column, column - 1, neighbors) }
}

fn Placement.sort_toward(edit self, column: Int, fixed_column: Int, neighbors: [List<Int>]) {
  scale = F64(@columns[fixed_column].size) / F64(@columns[column].size)
  wished_rows = @columns[column].map(device => {
    rows = @rows_in(fixed_column, neighbors[device])
    if rows.is_empty() { F64(@spots[device].row) * scale } else { F64(rows.sum()) / F64(rows.size) }
  })

  @columns[column].sort_by(device => wished_rows[@spots[device].row])
  @update_spots(column)
}

fn Placement.rows_in(self, column: Int, devices: [Int]) -> List<Int> {
  devices.filter_map(device => if @spots[device].column == column {
    @spots[device].row
  } else {
    none
  })
}

fn Placement.swap_while_better(edit self, neighbors: [List<Int>], max_tries: Int) {
  var least = @clutter(neighbors), tries = 0
  loop {
    before = least
    for column in 0..@columns.size {
      for row in 1..@columns[column].size {
        if least == 0 or tries == max_tries { return }
        tries += 1
        @swap_up(column, row)
        now = @clutter(neighbors)
        if now < least { least = now } else { @swap_up(column, row) }
      }
    }

    if least == before { return }
  }
}

fn Placement.swap_up(edit self, column: Int, row: Int) {
  @columns[column].swap(row - 1, row)
  @update_spots(column)
}

// Counts 2 for each pair of cables that cross between columns. A cable that stays in its column
// counts 1, and 2 more for each device that it has to reach around.
fn Placement.clutter(self, neighbors: [List<Int>]) -> Int {
  var total = 0
  for column, devices in @columns {
    var rows_reached = List<Int>()  // This is kept sorted.
    for row, device in devices {
      for other in @rows_in(column, neighbors[device]) {
        if other > row { total += 1 + 2 * (other - row - 1) }
      }

      for target in @rows_in(column + 1, neighbors[device]).sorted() {
        at = rows_reached.partition_point(reached => reached <= target)
        total += 2 * (rows_reached.size - at)
        rows_reached.insert(at, target)
      }
    }
  }

  total
}
