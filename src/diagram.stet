// Draws the devices, the cables and their strands.
import markup
import ./emphasis { Emphasis }
import ./geometry { Point }
import ./harness { Harness }
import ./interior { Interior }
import ./lab { Break, Cable, Lab }
import ./layout { Layout, Plan }
import ./ordering
import ./placement
import ./stacking
import ./style { Figure, Font }
import ./walls { Side }

const sheath_margin = 1
const stub_length = 22
const label_margin = 9
const most_blocked_ids = 3

type Scene {
  plan: Plan,
  harness: read Harness,
  emphasis: read Emphasis,
  layout: Layout,
  tag_width: Int,
}

pub fn draw(lab: Lab, emphasis: Emphasis, tag_width: Int) -> Figure {
  proved require lab.has_sound_cabling()

  places = placement.place(lab)
  device_walls = walls.arrange(lab, places)
  harness = ordering.order_strands(lab, places, device_walls)
  interiors = List.filled_by(
    lab.devices.size,
    device => Interior(lab, device_walls, harness, device, tag_width),
  )

  labels = List.filled_by(lab.ports.size, port => label_for(lab, harness, emphasis, port))
  label_widths = labels.map(label => {
    tag_width + Font.note.width_of(label.name + label.warning + label.aside) + 2 * label_margin
  })

  plan = Plan { lab, placement: places, walls: device_walls, interiors, label_widths }
  scene = Scene { plan, harness, emphasis, layout: layout.lay_out(plan), tag_width }
  cables = stacking.bottom_to_top(lab).map(cable => scene.cable(cable))
  devices = List.filled_by(lab.devices.size, device => scene.device(device))
  ports = List.filled_by(lab.ports.size, port => scene.port(port, labels[port]))
  Figure {
    markup: "{cables}{devices}{ports}",
    width: scene.layout.width,
    height: scene.layout.height,
  }
}

// After the port's name comes a warning in red, and then an aside in gray.
data Label { name: Text, warning: Text, aside: Text = "" }

fn label_for(lab: Lab, harness: Harness, emphasis: Emphasis, port: Int) -> Label {
  blocked = harness.lanes(port).filter(network => not lab.allows(port, network))
  red = blocked.filter(network => emphasis.is_red(port, network))
  gray = blocked.filter(network => not emphasis.is_red(port, network))
  to_allow = emphasis.networks_to_allow(port)

  var warnings = List<Text>()
  if not red.is_empty() { warnings.push(describe_blocked(lab, red)) }
  if not to_allow.is_empty() { warnings.push(" allow {list_ids(lab, to_allow)}") }

  link = if warnings.is_empty() { "" } else { "; also" }
  aside = if gray.is_empty() { "" } else { link + describe_blocked(lab, gray) }
  Label { name: lab.ports[port].name, warning: warnings.join(";"), aside }
}

fn describe_blocked(lab: Lab, networks: [Int]) -> Text {
  if networks.size <= most_blocked_ids {
    " blocks {list_ids(lab, networks)}"
  } else {
    " blocks {networks.size} networks"
  }
}

fn list_ids(lab: Lab, networks: [Int]) -> Text {
  networks.map(network => lab.networks[network].id).sorted().map(id => "{id}").join(",")
}

fn span(class: Str, text: Str) -> Html {
  if text.is_empty() { "" } else { "<tspan class=\"{class}\">{text}</tspan>" }
}

fn Scene.side(self, port: Int) -> Side { @plan.walls.sockets[port].side }

// The point that's `down` from the top of a port, and `out` from its wall.
fn Scene.point(self, port: Int, down: Int, out: Int = 0) -> Point {
  wall_x = @layout.frames[@plan.lab.ports[port].device].wall_x(@side(port))
  Point { x: wall_x + @side(port).outward() * out, y: @layout.port_top(@plan, port) + down }
}

fn Scene.lane_point(self, port: Int, network: Int, out: Int = 0) -> Point {
  @point(port, walls.lane_middle(@harness.lane_of(port, network)), out)
}

// Hovering over a strand shows this.
fn Scene.tooltip(self, network: Int) -> Text {
  details = @plan.lab.networks[network]
  "{details.id} {details.label}".trim()
}

fn Scene.cable(self, cable: Cable) -> Html {
  proved require @harness.carries(@plan.lab, @plan.walls, cable)

  strands = @harness.lanes(cable.from).map(network => match @plan.lab.passage(cable, network) {
    :whole => @whole_strand(cable, network)
    :broken(place) => @broken_strand(place, network)
    :absent => panic("a ribbon only has networks that one of its ports allows")
  })

  name = "{@plan.lab.port_name(cable.from)} to {@plan.lab.port_name(cable.to)}"
  "<g class=\"cable\"><title>{name}</title>\n{@sheath(cable)}{strands}</g>\n"
}

fn Scene.sheath(self, cable: Cable) -> Html {
  course = @layout.courses[cable.from]
  (top, bottom) = (-sheath_margin, @plan.walls.sockets[cable.from].height + sheath_margin)
  (far_top, far_bottom) = if course is :hairpin(_) { (bottom, top) } else { (top, bottom) }
  (start, back) = (@point(cable.from, top), @point(cable.to, far_bottom))
  one_edge = course.line(start, @point(cable.to, far_top))
  other_edge = course.line(back, @point(cable.from, bottom))
  "<path class=\"sheath\" d=\"M{start}{one_edge}L{back}{other_edge}Z\"/>\n"
}

fn Scene.whole_strand(self, cable: Cable, network: Int) -> Html {
  proved require @plan.lab.allows(cable.from, network), @plan.lab.allows(cable.to, network)

  (from, to) = (@lane_point(cable.from, network), @lane_point(cable.to, network))
  @strand("strand", network, "M{from}{@layout.courses[cable.from].line(from, to)}")
}

// It leaves the port that allows it, and stops at a cross just short of the port that doesn't.
fn Scene.broken_strand(self, place: Break, network: Int) -> Html {
  proved require @plan.lab.allows(place.allowed_at, network)
  proved require not @plan.lab.allows(place.blocked_at, network)

  from = @lane_point(place.allowed_at, network)
  to = @lane_point(place.blocked_at, network, @tag_width / 2 + 18)
  mark = @lane_point(place.blocked_at, network, @tag_width / 2 + 8)
  path = "M{from}{@layout.courses[place.allowed_at].line(from, to)}"
  cross = style.break_mark(mark.x, mark.y, @emphasis.is_red(place.blocked_at, network))
  "{@strand("strand broken", network, path)}{cross}\n"
}

fn Scene.strand(self, class: Str, network: Int, path: Str) -> Html {
  """
    <path class="{class}" stroke="{style.network_color(network)}" d="{path}"><title>{@tooltip(network)}</title></path>

    """
}

fn Scene.device(self, device: Int) -> Html {
  frame = @layout.frames[device]
  inside = @plan.interiors[device]
  var parts = List<Html>()
  for wire in inside.wires {
    lines = inside.lines(wire, [frame.left, frame.right], frame.middle_y)
    if not lines.path.is_empty() { parts.push(@strand("strand", wire.network, lines.path)) }
    for fork in lines.forks {
      parts.push(style.fork(fork.x, fork.y, style.network_color(wire.network)))
    }
  }

  """
    <g class="device">
    <rect class="box" x="{frame.left}" y="{frame.top}" width="{frame.right - frame.left}" height="{frame.bottom - frame.top}" rx="9"/>
    <text class="name heading" x="{(frame.left + frame.right) / 2}" y="{frame.top + 21}">{@plan.lab.devices[device]}</text>
    {parts}</g>

    """
}

// A port is a stack of tags, one for each network that it allows.
fn Scene.port(self, port: Int, label: Label) -> Html {
  socket = @plan.walls.sockets[port]
  var stubs = List<Html>(), tags = List<Html>()
  for network in @harness.lanes(port).filter(network => @plan.lab.allows(port, network)) {
    at = @lane_point(port, network)
    if socket.peer is none {
      end = @lane_point(port, network, @tag_width / 2 + stub_length)
      stubs.push(@strand("strand stub", network, "M{at}H{end.x}"))
    }

    id = @plan.lab.networks[network].id
    tags.push(style.tag(id, style.network_color(network), at.x, at.y, @tag_width))
  }

  top = @point(port, -2)
  text_at = @point(port, -6, label_margin)
  anchor = if socket.side is :left { "end" } else { "start" }
  remarks: Html = "{span("alert", label.warning)}{span("aside", label.aside)}"

  """
    <g class="port"><title>{@plan.lab.port_name(port)}</title>
    {stubs}<rect class="socket" x="{top.x - @tag_width / 2 - 2}" y="{top.y}" width="{@tag_width + 4}" height="{socket.height + 4}" rx="4"/>
    {tags}
    <text class="note" text-anchor="{anchor}" x="{text_at.x}" y="{text_at.y}">{label.name}{remarks}</text></g>

    """
}
