// Gives every device and cable its coordinates. From left to right, each column has:
//
//     hairpins | leads | devices | leads | hairpins | curves to the next column
//
// A lead is the level start of a cable. Nothing crosses it, so labels and breaks are drawn there.
import ./course { Course, Span, Turn }
import ./geometry { Upright }
import ./interior { Interior }
import ./lab { Lab }
import ./leveling { Room }
import ./placement { Placement }
import ./style { Font }
import ./walls { Side, Walls }

const header_height = 34
const footer_height = 12
const name_margin = 16
const device_gap = 26
const least_lead = 52
const least_curve_width = 48
const hairpin_radius = 8
const hairpin_gap = 8

// A device's outline. Its sockets are measured from `middle_y`.
pub data Frame { left: Int = 0, right: Int = 0, top: Int, bottom: Int, middle_y: Int }

pub fn Frame.wall_x(self, side: Side) -> Int {
  if side is :left { @left } else { @right }
}

// `courses` has an entry for each port that has a cable.
pub data Layout { frames: List<Frame>, courses: Map<Int, Course>, width: Int, height: Int }

// What's being laid out. `label_widths` is the room that each port's label needs beside its wall.
pub data Plan {
  lab: read Lab,
  placement: read Placement,
  walls: read Walls,
  interiors: [Interior],
  label_widths: [Int],
}

pub fn lay_out(plan: Plan) -> Layout {
  frames = plan.frames_at_their_heights()
  height = frames.map(frame => frame.bottom).max() else 0
  var layout = Layout { frames, courses: Map(), width: 0, height }

  for index, column in plan.placement.columns {
    left_ports = column.flat_map(device => copy plan.walls.ports(device, :left))
    right_ports = column.flat_map(device => copy plan.walls.ports(device, :right))
    if index > 0 { layout.add_curves(plan, left_ports) }
    layout.add_hairpins(plan, left_ports, :left)
    layout.width += plan.lead_width(left_ports)
    layout.add_devices(plan, column, if index == 0 { :right } else { :left })
    layout.width += plan.lead_width(right_ports)
    layout.add_hairpins(plan, right_ports, :right)
  }

  layout
}

fn Plan.frames_at_their_heights(self) -> List<Frame> {
  half_heights = List.filled_by(@lab.devices.size, device => {
    @walls.all_ports(device).map(port => -@walls.sockets[port].top).max() else 0
  })

  rooms = half_heights.map(half => {
    Room { above: half + header_height, below: half + footer_height + device_gap }
  })

  ys = leveling.level(@lab, @placement, @walls, rooms)
  List.filled_by(ys.size, device => Frame {
    top: ys[device] - rooms[device].above,
    bottom: ys[device] + rooms[device].below - device_gap,
    middle_y: ys[device],
  })
}

fn Plan.lead_width(self, ports: [Int]) -> Int {
  ports.map(port => max(@label_widths[port], least_lead)).max() else 0
}

// The y of the top of a port's first lane.
pub fn Layout.port_top(self, plan: Plan, port: Int) -> Int {
  @frames[plan.lab.ports[port].device].middle_y + plan.walls.sockets[port].top
}

// Each of the `add_` methods puts its part at the right edge, and widens the layout to hold it.
fn Layout.add_devices(edit self, plan: Plan, column: [Int], flush_side: Side) {
  widths = column.map(device => {
    name_width = Font.name.width_of(plan.lab.devices[device]) + 2 * name_margin
    max(plan.interiors[device].least_width, name_width)
  })

  column_width = widths.max() else 0
  for row, device in column {
    @frames[device].left = @width + if flush_side is :left { 0 } else { column_width - widths[row] }
    @frames[device].right = @frames[device].left + widths[row]
  }

  @width += column_width
}

fn Layout.add_curves(edit self, plan: Plan, left_ports: [Int]) {
  cables = left_ports
    .filter(port => not plan.walls.is_hairpin(port))
    .filter_map(port => (port, Int(try plan.walls.sockets[port].peer)))
  runs = cables.map(((a, b)) => geometry.run_for(@port_top(plan, a) - @port_top(plan, b)))

  // `curve` needs a multiple of 3 to be the same from either end.
  width = max(runs.max() else 0, least_curve_width).round_up(3)
  for (port, peer) in cables {
    @set_course(port, peer, :across(Span { left: @width, right: @width + width }))
  }

  @width += width
}

data Hairpin { upper_port: Int, lower_port: Int, upright: Upright }

fn Layout.add_hairpins(edit self, plan: Plan, ports: [Int], side: Side) {
  // Shorter ones go nearer the devices, so that they nest.
  hairpins = ports
    .filter_map(port => @hairpin_down_from(plan, port))
    .sorted_by(hairpin => hairpin.upright.bottom - hairpin.upright.top)
  distances = geometry.pack(hairpins.map(hairpin => hairpin.upright))
  width =
    List.filled_by(hairpins.size, at => distances[at] + hairpins[at].upright.width).max() else 0

  for at, hairpin in hairpins {
    inset = plan.walls.sockets[hairpin.upper_port].height + hairpin_radius
    @set_course(hairpin.upper_port, hairpin.lower_port, :hairpin(Turn {
      x: @width + if side is :right { distances[at] } else { width - distances[at] },
      upper_y: hairpin.upright.top + inset,
      lower_y: hairpin.upright.bottom - inset,
    }))
  }

  @width += width
}

fn Layout.hairpin_down_from(self, plan: Plan, port: Int) -> Hairpin? {
  socket = plan.walls.sockets[port]
  peer = try socket.peer
  (top, peer_top) = (@port_top(plan, port), @port_top(plan, peer))
  if not plan.walls.is_hairpin(port) or peer_top < top { return none }

  width = hairpin_radius + socket.height + hairpin_gap
  upright = Upright { top, bottom: peer_top + socket.height, width }
  Hairpin { upper_port: port, lower_port: peer, upright }
}

fn Layout.set_course(edit self, port: Int, peer: Int, course: Course) {
  @courses[port] = course
  @courses[peer] = course
}
