// Moves the devices of each column up or down, so that their cables run as level as they can.
import ./lab { Lab }
import ./placement { Placement }
import ./walls { Walls }

const round_count = 12

// The room that a device needs above and below the middle of its walls, in pixels.
pub data Room { above: Int, below: Int }

// Returns the y of the middle of each device's walls. The highest device's room starts at 0.
pub fn level(lab: Lab, placement: Placement, walls: Walls, rooms: [Room]) -> List<Int> {
  var ys = List.filled(rooms.size, 0)
  columns = placement.columns.reversed() + placement.columns
  for _ in 0..round_count {
    for column in columns {
      wishes = column.map(device => level_ys(lab, walls, ys, device))
      for row, y in settle(column.map(device => rooms[device]), wishes) { ys[column[row]] = y }
    }
  }

  top = List.filled_by(ys.size, device => ys[device] - rooms[device].above).min() else 0
  ys.map(y => y - top)
}

// For each of a device's cables to another column, the y that would make that cable level.
fn level_ys(lab: Lab, walls: Walls, ys: [Int], device: Int) -> List<Int> {
  walls.all_ports(device).filter_map(port => {
    peer = try walls.sockets[port].peer
    if walls.is_hairpin(port) { return none }
    ys[lab.ports[peer].device] + walls.sockets[peer].top - walls.sockets[port].top
  })
}

// Devices that touch, and so move together. `total` adds up where each wish would put the column.
data Block { size: Int, wish_count: Int, total: Int }

fn Block.shift(self) -> Int {
  if @wish_count == 0 { 0 } else { @total / @wish_count }
}

// Puts each device as near the mean of its wishes as it can go without overlapping the next. One
// that has no wishes keeps close to its neighbor. This is the "pool adjacent violators" method.
fn settle(rooms: [Room], wishes: [List<Int>]) -> List<Int> {
  var packed = List<Int>(), blocks = List<Block>(), height = 0
  for row, room in rooms {
    packed.push(height + room.above)
    height += room.above + room.below
    total = wishes[row].sum(y => y - packed[row])
    var block = Block { size: 1, wish_count: wishes[row].size, total }
    while blocks.last() is some(above)
        and (above.wish_count == 0 or block.wish_count == 0 or above.shift() > block.shift()) {
      block = Block {
        size: above.size + block.size,
        wish_count: above.wish_count + block.wish_count,
        total: above.total + block.total,
      }

      _ = blocks.pop()
    }

    blocks.push(block)
  }

  shifts = blocks.flat_map(block => List.filled(block.size, block.shift()))
  List.filled_by(rooms.size, row => packed[row] + shifts[row])
}
