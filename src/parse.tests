const sample = """
  title Bench  #2  # This is left out.
  cable a:1 b:Gi1/0:2  # This comes before its ports.
  device a
    port 1 10, 25-4094
    port spare none
  device b
    port Gi1/0:2 all
  network 10 lights out
  network 30
  network 20
  """

test "reads every kind of line, in any order" {
  lab = Lab {
    networks: [Network { id: 10, label: "lights out" }, Network { id: 30 }, Network { id: 20 }],
    devices: ["a", "b"],
    ports: [
      Port { device: 0, name: "1", allowed: Set.of([0, 1]) },
      Port { device: 0, name: "spare", allowed: Set() },
      Port { device: 1, name: "Gi1/0:2", allowed: Set.of([0, 1, 2]) },
    ],
    cables: [Cable { from: 0, to: 2 }],
  }

  expect parse(sample) == Description { title: "Bench #2", lab }
}

test "a file from Windows reads the same" {
  expect parse("\u{feff}" + sample.replace("\n", "\r\n")) == parse(sample)
}

test "a range includes both of its ends" {
  lab = parse("network 1\nnetwork 2\nnetwork 3\nnetwork 4\ndevice a\nport 1 2-3").lab
  expect lab.ports[0].allowed == Set.of([1, 2])
}

expect parse("") == Description {}

test "needs go by line, network and device, and one that's repeated counts once" {
  Description { lab, needs, .. } = parse("""
    need 10,30 b c a c
    device a
    need all a b
      port 1 all
    device b
    device c
    network 30
    network 10
    network 20
    need 15-25 c a
    """)

  expect lab.ports.size == 1
  expect needs.map(need => {
    "{lab.networks[need.network].id} {lab.devices[need.from]} {lab.devices[need.to]}"
  }) == ["30 b c", "30 b a", "10 b c", "10 b a", "20 a b", "20 c a"]
}

test "a need's devices are checked even if there's no network" {
  expect parse("device a\ndevice b\nneed all a b").needs.is_empty()
  expect parse("device a\nneed all a b") fails Mistake { line_number: 2, .. }
}

test "a mistake is refused with its line number" {
  start = "network 10\ndevice a\nport 1 10\nport 2 10\nport 3 10\ncable a:1 a:2\ntitle t\n"
  (line, message) = each(
    ("switch b", "expected title, network, device, port, cable or need, but found `switch`"),
    ("title", "expected `title TEXT`"),
    ("title u", "the lab already has a title"),
    ("network", "expected `network ID [LABEL]`"),
    ("network red", "`red` isn't a network's ID, such as 10"),
    ("network 99999999999999999999", "`99999999999999999999` isn't a network's ID, such as 10"),
    ("network 010", "network 10 is declared twice"),
    ("device b c", "expected `device NAME`"),
    ("device b:c", "a device's name can't contain a colon"),
    ("device a", "device a is declared twice"),
    ("port 4", "expected `port NAME NETWORKS`"),
    ("port 4 ,", "expected `port NAME NETWORKS`"),
    ("port 1 10", "port a:1 is declared twice"),
    ("port 4 11", "network 11 isn't declared"),
    ("port 4 -10", "`-10` isn't a network's ID, such as 10"),
    ("port 4 20-5", "no network is declared in the range 20-5"),
    ("port 4 10 none", "`none` has to stand alone"),
    ("cable a:3", "expected `cable DEVICE:PORT DEVICE:PORT`"),
    ("cable a:3 a", "expected `cable DEVICE:PORT DEVICE:PORT`"),
    ("cable a:3 b:1", "device b isn't declared"),
    ("cable a:3 a:4", "port a:4 isn't declared"),
    ("cable a:3 a:3", "a cable needs two different ports"),
    ("cable a:3 a:2", "port a:2 already has the cable on line 6"),
    ("need", "expected `need NETWORKS DEVICE DEVICE...`"),
    ("need 10 a", "expected `need NETWORKS DEVICE DEVICE...`"),
    ("need 10 a # b", "expected `need NETWORKS DEVICE DEVICE...`"),
    ("need 11 a b\ndevice b", "network 11 isn't declared"),
    ("need 11-19 a b\ndevice b", "no network is declared in the range 11-19"),
    ("need 10,all a b\ndevice b", "`all` has to stand alone"),
    ("need none a b", "expected `all`, or IDs and ranges such as 10,20-29, but found `none`"),
    ("need , a b", "expected `all`, or IDs and ranges such as 10,20-29, but found `,`"),
    ("need 10, 10 a", "device 10 isn't declared"),
    ("need 10 a b", "device b isn't declared"),
    ("need 10 b a", "device b isn't declared"),
    ("need 10 a a", "device a is paired with itself"),
    ("need 10 a b a\ndevice b", "device a is paired with itself"),
  )

  expect parse("{start}{line}") fails Mistake { line_number: 8, message }
}

expect parse("port 1 none") fails Mistake {
  line_number: 1,
  message: "a port has to come after its device",
}

expect parse([10, 255]) fails Mistake { line_number: 2, message: "this isn't UTF-8" }

test "a damaged file gives a lab, or a mistake on one of its lines" (position: u16, byte: u8?) {
  var source = copy sample.bytes
  at = Int(position) % source.size
  if byte is some(new_byte) { source[at] = new_byte } else { source.truncate(at) }
  _ = parse(source) catch mistake {
    expect 1 <= mistake.line_number <= source.split('\n').count()
  }
}

expect parse("device a\n# spare\rdevice b") fails Mistake {
  line_number: 2,
  message: "a line has to end with LF or CR LF",
}

test "whatever ends a line, the next one is either read or refused" {
  ending =
    each("\n", "\r\n", "\r\r\n", "\n\r", "\r", "\u{b}", "\u{c}", "\u{85}", "\u{2028}", "\u{2029}")
  lines = sample.lines()
  line_number = each(1..lines.size)
  source = lines[..line_number].join("\n") + ending + lines[line_number..].join("\n")
  if ending.has('\n') {
    expect parse(source) == parse(sample)
  } else {
    expect parse(source) fails Mistake {
      line_number,
      message: "a line has to end with LF or CR LF",
    }
  }
}

expect parse("device a\nport p\u{202e} none") fails Mistake {
  line_number: 2,
  message: "a name can't contain a mark that changes the direction of text",
}

test "no name that shares a line of the picture can change that line's direction" {
  // These are all of Unicode's Bidi_Control characters.
  marks = "\u{61c}\u{200e}\u{200f}\u{202a}\u{202b}\u{202c}\u{202d}\u{202e}\u{2066}\u{2067}\u{2068}\u{2069}"
  mark = each(marks.char_list())
  name = each("{mark}b", "b{mark}c", "b{mark}")
  line = each("device {name}", "port {name} none")
  expect parse("device a\n{line}") fails Mistake { line_number: 2, .. }

  // A title or a label stands alone, and a right-to-left name needs no mark.
  expect parse("title {name}\nnetwork 1 {name}\ndevice מתג # {name}").lab.devices == ["מתג"]
}

// The ID or the range is followed by one of the separators.
data ListItem { low: u16, span: u8?, separator: Separator }

table Separator | text: Str {
  comma         | ","
  space         | " "
  both          | " , "
  tab           | "\t"
  no_break      | "\u{a0}"
}

test "no list that a port reads as networks is taken for a label" (
  first: ListItem,
  rest: List<ListItem>,
  has_comment: Bool,
) {
  var list = "", ids = Set<Int>()
  for item in [first] + rest {
    ids.add(item.low)
    list.add(
      if item.span is some(span) { "{item.low}-{Int(item.low) + span}" } else { "{item.low}" }
    )
    list.add(item.separator.text)
  }

  if has_comment { list.add(" # the test networks") }
  networks = ids.map(id => "network {id}\n").join("")
  expect parse("{networks}device a\nport 1 {list}").lab.ports[0].allowed.size == ids.size
  expect parse("title t\nnetwork 70000 {list}") fails Mistake { line_number: 2, .. }
}

test "a label is refused only if it has a digit, and nothing but digits, commas, hyphens and spaces" {
  // The last two are a digit and a dash, but not the ones that a list is written with.
  pieces = ["", "0", "9", ",", "-", " ", "a", ".", "/", ":", "\u{663}", "\u{2013}"]
  for a in pieces {
    for b in pieces {
      for c in pieces {
        label = "{a}{b}{c}"
        is_list = [a, b, c].any(piece => piece is "0" | "9")
          and [a, b, c].all(piece => piece is "" | "0" | "9" | "," | "-" | " ")
        if is_list {
          expect parse("network 1 {label}") fails Mistake { line_number: 1, .. }
        } else {
          expect parse("network 1 {label}").lab.networks[0].label == label.trim()
        }
      }
    }
  }
}

test "a label may have numbers among other things, and a title may be just numbers" {
  Description { title, lab, .. } =
    parse("title 10 20 30\nnetwork 10 rack 20\nnetwork 20 192.168.20.0/24")
  expect title == "10 20 30"
  expect lab.networks.map(network => network.label) == ["rack 20", "192.168.20.0/24"]
}

table TextWord | text: Str {
  plain        | "rack"
  lowest       | "#0"
  highest      | "#9"
  with_letters | "#42b,"
  sign_inside  | "C#"
}

table CommentStart | text: Str {
  alone            | "#"
  with_word        | "#old"
  doubled          | "##3"
  before_zero      | "#/"
  after_nine       | "#:"
  other_digit      | "#\u{663}"
}

fn spell(words: [TextWord]) -> Text { words.map(word => word.text).join(" ") }

test "a title and a label keep every word before their comment, and none after" (
  first: TextWord,
  rest: List<TextWord>,
  start: CommentStart?,
  remark: List<TextWord>,
) {
  text = spell([first] + rest)
  comment = if start is some(found) { "{found.text} {spell(remark)}" } else { "" }
  Description { title, lab, .. } =
    parse("title {text} {comment}\nnetwork 1 {text} {comment}\nnetwork 2 {comment}")
  expect title == text
  expect lab.networks.map(network => network.label) == [text, ""]
}

test "outside a title or a label, any word that starts with a number sign begins a comment" {
  start = each(CommentStart.all.map(found => found.text) + ["#0", "#9"])
  lines: List<Text> = [
    "", "device a", "port 1 all", "device b", "port 1 10", "cable a:1 b:1", "need 10 a b",
  ]
  commented = lines.map(line => "{line} {start} rack #3")
  expect parse("network 10\n{commented.join("\n")}") == parse("network 10\n{lines.join("\n")}")

  // A network's ID isn't part of its label.
  expect parse("network {start} rack") fails Mistake {
    line_number: 1,
    message: "expected `network ID [LABEL]`",
  }
}
