import ./parse { parse }
import ./report { Report }

const pair = """
  network 10
  network 20
  network 30
  device a
    port 1 10 20
  device b
    port 2 10
    port 3 20
  cable a:1 b:2
  """

fn entry_in(source: Str, network: Int) -> Entry {
  described = parse(source)
  view = View { described }
  entry_for(view.lab(), Emphasis(view, Report(view)), network)
}

test "an entry counts the islands, and names them and the breaks when there's trouble" {
  expect [0, 1, 2].map(network => entry_in(pair, network).count_text())
    == ["1 island", "2 islands", "0 islands"]
  expect entry_in(pair, 0).details.is_empty()
  expect entry_in(pair, 2).details == [Detail { text: "no port allows it" }]
  expect entry_in(pair, 1).details.map(detail => detail.text)
    == ["island 1: a", "island 2: b", "blocked at b:2, but allowed at a:1"]
}

test "a long list of devices is wrapped, and none is left out" {
  var source = "network 1\ndevice alone\nport in 1\n"
  for n in 0..60 { source.add("device sw{n}\nport in 1\nport out 1\n") }
  for n in 1..60 { source.add("cable sw{n - 1}:out sw{n}:in\n") }

  lines = entry_in(source, 0).details.map(detail => detail.text)
  expect lines.all(line => Font.note.width_of(line) <= 640)
  expect lines[1..].join(" ") == "island 2: " + List.filled_by(60, n => "sw{n}").join(", ")
}
