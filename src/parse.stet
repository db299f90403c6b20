// Reads a lab's description. README.md gives the format.
import unicode
import ./lab { Cable, Description, Lab, Need, Network, Port }
import ./network_lists { Declared, read_id }

pub data Mistake { line_number: Int, message: Text }

table Keyword | usage: Str {
  title       | "title TEXT"
  network     | "network ID [LABEL]"
  device      | "device NAME"
  port        | "port NAME NETWORKS"
  cable       | "cable DEVICE:PORT DEVICE:PORT"
  need        | "need NETWORKS DEVICE DEVICE..."
}

data Line { number: Int, keyword: Keyword, words: List<Text> }

fn Line.mistake(self, message: Str) -> Mistake { Mistake { line_number: @number, message } }

fn Line.misuse(self) -> Mistake { @mistake("expected `{@keyword.usage}`") }

// The description so far, with indexes for the names that later lines refer to.
type Reader {
  title: Text = "",
  lab: Lab = Lab {},
  needs: List<Need> = [],
  networks: Declared = Declared(),
  devices: Map<Text, Size> = Map(),
  ports: Map<Text, Size> = Map(),
  cabled_on_line: Map<Size, Int> = Map(),
  needs_either_way: Set<Need> = Set(),
}
  claim @lab.has_sound_cabling()
  claim every _, port in @ports { port < @lab.ports.size }
  claim every cable in @lab.cables {
    @cabled_on_line.has(cable.from) and @cabled_on_line.has(cable.to)
  }

pub fn parse(source: [u8]) -> Description {
  claim if succeeds { result.lab.has_sound_cabling() }

  lines = split_lines(source)
  var reader = Reader {}

  // There are three passes, so that a line can name something that's declared below it.
  for line in lines {
    if line.keyword is :network { reader.add_network(line) }
  }

  for line in lines {
    match line.keyword {
      :title => reader.set_title(line)
      :device => reader.add_device(line)
      :port => reader.add_port(line)
      :network | :cable | :need => {}
    }
  }

  for line in lines {
    if line.keyword is :cable { reader.add_cable(line) }
    if line.keyword is :need { reader.add_needs(line) }
  }

  Description { title: reader.title, lab: reader.lab, needs: reader.needs }
}

// Leaves out blank lines and comments.
fn split_lines(source: [u8]) -> List<Line> {
  var lines = List<Line>(), number = 0
  for bytes in (source.strip_prefix("\u{feff}") else source).split('\n') {
    number += 1
    text = bytes.utf8() else fail Mistake { line_number: number, message: "this isn't UTF-8" }
    if unicode.trim(text).chars.any(is_line_ending) {
      fail Mistake { line_number: number, message: "a line has to end with LF or CR LF" }
    }

    words = unicode.words(text)
    first = words.first() else continue
    if first.starts_with("#") { continue }
    keyword = Keyword.from_name(first) else fail Mistake {
      line_number: number,
      message: "expected title, network, device, port, cable or need, but found `{first}`",
    }

    lines.push(Line { number, keyword, words: words_before_comment(keyword, words[1..]) })
  }

  lines
}

// A comment starts at a word that begins with #, except that a title or a label may have one
// like #3.
fn words_before_comment(keyword: Keyword, words: [Str]) -> List<Text> {
  var kept = List<Text>()
  for at, word in words {
    is_title_or_label = keyword is :title or (keyword is :network and at > 0)
    is_number = word.bytes is ['#', '0'..='9', ..]
    if word.starts_with("#") and not (is_title_or_label and is_number) { break }
    kept.push(word)
  }

  kept
}

// An editor may show a new line after one of these, which a comment or a label would swallow.
fn is_line_ending(char: Char) -> Bool { Int(char) is 0x0a..=0x0d | 0x85 | 0x2028 | 0x2029 }

fn Reader.set_title(edit self, line: Line) {
  if line.words.is_empty() { fail line.misuse() }
  if not @title.is_empty() { fail line.mistake("the lab already has a title") }
  @title = line.words.join(" ")
}

fn Reader.add_network(edit self, line: Line) {
  word = line.words.first() else fail line.misuse()
  id = read_id(word) catch bad { fail line.mistake(bad.message) }
  if @networks.has(id) { fail line.mistake("network {id} is declared twice") }
  label = line.words[1..].join(" ")
  if looks_like_networks(label) {
    fail line.mistake(
      "`{label}` looks like more networks, but each network takes a line of its own"
    )
  }

  @networks.add(id)
  @lab.networks.push(Network { id, label })
}

// Whoever writes `network 10 20 30` means three networks, as on a port, and not one with a label.
fn looks_like_networks(label: Str) -> Bool {
  label.bytes.any(byte => byte.is_digit())
    and label.bytes.all(byte => byte is '0'..='9' | ',' | '-' | ' ')
}

// The picture puts other words after a name, and one of these marks would reorder them.
fn check_direction(line: Line, name: Str) {
  for char in name.chars {
    if Int(char) is 0x61c | 0x200e | 0x200f | 0x202a..=0x202e | 0x2066..=0x2069 {
      fail line.mistake("a name can't contain a mark that changes the direction of text")
    }
  }
}

fn Reader.add_device(edit self, line: Line) {
  [name] = line.words else fail line.misuse()
  check_direction(line, name)
  if name.has(':') { fail line.mistake("a device's name can't contain a colon") }
  if @devices.has(name) { fail line.mistake("device {name} is declared twice") }
  @devices[name] = @lab.devices.size
  @lab.devices.push(name)
}

fn Reader.add_port(edit self, line: Line) {
  if @lab.devices.is_empty() { fail line.mistake("a port has to come after its device") }
  name = line.words.first() else fail line.misuse()
  check_direction(line, name)
  listed = @networks.read_port_list(line.words[1..]) catch bad { fail line.mistake(bad.message) }
  allowed = listed else fail line.misuse()

  port = @lab.ports.size
  @lab.ports.push(Port { device: @lab.devices.size - 1, name, allowed })
  full_name = @lab.port_name(port)
  if @ports.has(full_name) { fail line.mistake("port {full_name} is declared twice") }
  @ports[full_name] = port
}

fn Reader.add_cable(edit self, line: Line) {
  [from, to] = line.words else fail line.misuse()
  if from == to { fail line.mistake("a cable needs two different ports") }
  cable = Cable { from: @plug_in(line, from), to: @plug_in(line, to) }
  @lab.cables.push(cable)
}

fn Reader.device_named(self, line: Line, name: Str) -> Size {
  @devices.get(name) else fail line.mistake("device {name} isn't declared")
}

// Returns the port with this name, which no other cable can then use.
fn Reader.plug_in(edit self, line: Line, name: Str) -> Size {
  (device, some(_)) = name.cut(':') else fail line.misuse()
  _ = @device_named(line, device)
  port = @ports.get(name) else fail line.mistake("port {name} isn't declared")
  if @cabled_on_line.get(port) is some(earlier) {
    fail line.mistake("port {name} already has the cable on line {earlier}")
  }

  @cabled_on_line[port] = line.number
  port
}

fn Reader.add_needs(edit self, line: Line) {
  [list, first, _, ..] = line.words else fail line.misuse()
  networks = @networks.read_word(list) catch bad { fail line.mistake(bad.message) }
  from = @device_named(line, first)
  others = line.words[2..].map(name => @device_named(line, name))
  if others.has(from) { fail line.mistake("device {first} is paired with itself") }

  for network in networks {
    for to in others {
      either_way = Need { network, from: min(from, to), to: max(from, to) }
      if @needs_either_way.add(either_way) { @needs.push(Need { network, from, to }) }
    }
  }
}
