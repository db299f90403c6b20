// Turns the wiring of a device into lines.
import ./geometry { Point, Upright }
import ./harness { Harness }
import ./lab { Lab }
import ./walls { Side, Walls }
import ./wiring { Bus, Wire }

const track_width = 11
const corner_radius = 5
const least_middle_width = 18

// `zone_widths` is the room that the buses take beside each wall. `bus_distances` is how far each
// network's bus is from each wall, if it has more than one port there.
pub type Interior {
  pub readonly wires: List<Wire>,
  pub readonly least_width: Int,
  zone_widths: [Int; 2],
  bus_distances: [Map<Int, Int>; 2],
}

pub fn Interior.new(
  lab: Lab,
  walls: Walls,
  harness: Harness,
  device: Int,
  tag_width: Int,
) -> Interior {
  wires = wiring.routes(lab, walls, device)
    .map((network, route) => route.wire(network, walls, harness))
    .sorted_by(wire => wire.network)

  // Tags straddle the wall.
  margin = tag_width / 2 + track_width
  bus_distances = [lay_buses(wires, :left, margin), lay_buses(wires, :right, margin)]
  zone_widths = [zone_width(bus_distances[0], margin), zone_width(bus_distances[1], margin)]
  middle = max(wires.filter_map(wire => trunk_run(wire)).max() else 0, least_middle_width)
  Interior { wires, least_width: zone_widths.sum() + middle, zone_widths, bus_distances }
}

fn lay_buses(wires: [Wire], side: Side, margin: Int) -> Map<Int, Int> {
  with_bus =
    wires.filter(wire => wire.bus(side).ys.size > 1).sorted_by(wire => wire.bus(side).depth())
  distances = geometry.pack(with_bus.map(wire => {
    Upright { top: wire.bus(side).top(), bottom: wire.bus(side).bottom(), width: track_width }
  }))

  Map.of_pairs(List.filled_by(with_bus.size, at => (with_bus[at].network, margin + distances[at])))
}

fn zone_width(bus_distances: Map<Int, Int>, margin: Int) -> Int {
  if bus_distances.values().max() is some(farthest) { farthest + track_width } else { margin }
}

fn trunk_run(wire: Wire) -> Int? {
  geometry.run_for(try wire.bus(:left).trunk_y - try wire.bus(:right).trunk_y)
}

// The commands of an SVG path, and the points where it forks.
pub data Lines { path: Text = "", forks: List<Point> = [] }

// `walls_x` is where the two walls are, and `middle_y` is the middle of them.
pub fn Interior.lines(self, wire: Wire, walls_x: [Int; 2], middle_y: Int) -> Lines {
  var lines = Lines {}, trunk_ends = List<Point>()
  for side in Side.all {
    bus = wire.bus(side)
    wall_x = walls_x[Int(side)]
    if @bus_distances[Int(side)].get(wire.network) is some(distance) {
      lines.add_bus(bus, wall_x, wall_x - side.outward() * distance, middle_y)
    }

    if bus.trunk_y is some(y) {
      trunk_ends.push(Point {
        x: wall_x - side.outward() * @zone_widths[Int(side)],
        y: middle_y + y,
      })
    }
  }

  if trunk_ends is [left, right] {
    lines.path.add("M{walls_x[0]} {left.y}H{left.x}{geometry.curve(left, right)}H{walls_x[1]}")
  }

  lines
}

// The trunk draws its own lane, so the bus only meets that one.
fn Lines.add_bus(edit self, bus: Bus, wall_x: Int, x: Int, middle_y: Int) {
  (top, bottom) = (middle_y + bus.top(), middle_y + bus.bottom())
  corner_x = x + corner_radius * (wall_x - x).sign()
  if bus.trunk_y == bus.top() {
    @path.add("M{x} {top}")
  } else {
    @path.add("M{wall_x} {top}H{corner_x}Q{x} {top} {x} {top + corner_radius}")
  }

  if bus.trunk_y == bus.bottom() {
    @path.add("V{bottom}")
  } else {
    @path.add("V{bottom - corner_radius}Q{x} {bottom} {corner_x} {bottom}H{wall_x}")
  }

  for y in bus.ys {
    is_branch = bus.top() < y < bus.bottom() and bus.trunk_y != y
    if is_branch { @path.add("M{wall_x} {middle_y + y}H{x}") }
    if is_branch or bus.trunk_y == y { @forks.push(Point { x, y: middle_y + y }) }
  }
}
