// These tests run the real main on a simulated machine.
import server/scenarios { CommandResult, check_all_or_nothing, read_file, run_command, write_file }

const split_lab = """
  network 10 <b>R&D</b>
  device a
    port 1 10
  device b
    port 1 none
    port 2 10
  cable a:1 b:1
  """

const office = """
  network 30
  network 10
  network 20
  device pxe
    port eth0 all
  device core
    port 1 all
    port 4 10
  device edge
    port up 10
    port 1 10
  device nas
    port eth0 10,20
  device spare
    port eth0 all
  cable pxe:eth0 core:1
  cable edge:up core:4
  cable edge:1 nas:eth0

  """

const met_lab = office + "need 10 nas pxe"

fn with_tool(scene: fn()) {
  files = [
    ("lab.txt", split_lab),
    ("met.txt", met_lab),
    ("typo.txt", "device a\nport 1 10"),
    ("old.svg", "old"),
  ]

  scenarios.run(main, autostart: false, files: files.map(x => (x.0, x.1.bytes)), scene)
}

test "prints or saves the same picture, from a file or standard input" with scenarios {
  with_tool(() => {
    printed = run_command("lab.txt")
    expect printed.exit_code == 0 and printed.stderr == ""
    expect printed.stdout.starts_with("<svg ") and printed.stdout.contains(">2 islands<")
    expect run_command("", input: split_lab) == printed
    expect run_command("- -o -", input: split_lab) == printed
    expect run_command("lab.txt -o old.svg") == CommandResult {}
    expect read_file("old.svg") == printed.stdout
  })
}

test "a name can't add markup" with scenarios {
  with_tool(() => {
    svg = run_command("lab.txt").stdout
    expect svg.contains("&lt;b&gt;R&amp;D&lt;/b&gt;") and not svg.contains("<b>")
  })
}

test "a mistake in the lab draws nothing, and leaves the old picture alone" with scenarios {
  with_tool(() => {
    expect run_command("typo.txt -o old.svg")
      == CommandResult { exit_code: 1, stderr: "strands: line 2: network 10 isn't declared\n" }
    expect read_file("old.svg") == "old"
  })
}

test "the picture is saved whole or not at all, despite a kill, a power loss or a failing disk"
    with scenarios {
  out = each("old.svg", "new.svg")
  with_tool(() => check_all_or_nothing("lab.txt -o {out}"))
}

test "an empty description is drawn as an empty lab" with scenarios {
  with_tool(() => {
    drawn = run_command("", input: "")
    expect drawn.exit_code == 0 and drawn.stdout.ends_with("</svg>\n")
    expect not drawn.stdout.contains("class=\"device\"") and not drawn.stdout.contains("island")
  })
}

test "the picture never replaces the lab's description" with scenarios {
  with_tool(() => {
    expect run_command("lab.txt -o ./lab.txt") == CommandResult {
      exit_code: 2,
      stderr: "strands: --out would overwrite the lab's description\n",
    }

    expect read_file("lab.txt") == split_lab
  })
}

test "a file that can't be read or written has its own exit code" with scenarios {
  with_tool(() => {
    expect run_command("x")
      == CommandResult { exit_code: 2, stderr: "strands: \"x\": no such file or folder\n" }
    expect run_command("lab.txt -o x/y.svg")
      == CommandResult { exit_code: 3, stderr: "strands: \"x/y.svg\": no such file or folder\n" }
  })
}

test "--check lists the needs that fail, in order, and exits with 4" with scenarios {
  lab = office + "need 20 nas pxe\nneed all pxe spare nas\n"
  stdout = """
    20 nas to pxe: allow at edge:1, edge:up, core:4
    30 pxe to spare: no cables join them
    30 pxe to nas: allow at core:4, edge:up, edge:1, nas:eth0
    10 pxe to spare: no cables join them
    20 pxe to spare: no cables join them
    needs met: 1 of 6

    """

  with_tool(() => {
    expect run_command("--check", input: lab) == CommandResult { exit_code: 4, stdout }
    expect run_command("--check -o report.txt", input: lab) == CommandResult { exit_code: 4 }
    expect read_file("report.txt") == stdout
  })
}

test "the report is saved whole or not at all" with scenarios {
  with_tool(() => check_all_or_nothing("met.txt --check -o old.svg"))
}

test "only a check of a failing need exits with 4" with scenarios {
  failing = office + "need 20 nas pxe"
  with_tool(() => {
    expect run_command("--check met.txt") == CommandResult { stdout: "needs met: 1 of 1\n" }
    expect run_command("--check lab.txt").exit_code == 2
    expect run_command("", input: failing).exit_code == 0
    expect run_command("--check typo.txt").exit_code == 1
    expect run_command("--check met.txt -o met.txt").exit_code == 2
    expect run_command("--check -o x/y.txt", input: failing).exit_code == 3
  })
}

test "--only limits the report to some networks' needs" with scenarios {
  lab = office + "need 10 pxe core edge nas\nneed 20,30 pxe core\nneed 20 core nas\n"
  failure = "20 core to nas: allow at core:4, edge:up, edge:1\n"
  (only, exit_code, stdout) = each(
    ("10,25-35", u8(0), "needs met: 4 of 4\n"),
    ("failing", u8(4), failure + "needs met: 1 of 2\n"),
    ("all", u8(4), failure + "needs met: 5 of 6\n"),
  )

  with_tool(() => {
    expect run_command("--only {only} --check", input: lab) == CommandResult { exit_code, stdout }
  })
}

test "--only failing shows no network if every need is met" with scenarios {
  lab = office + "need 10 pxe nas"
  with_tool(() => {
    expect run_command("--only failing --check", input: lab)
      == CommandResult { stdout: "needs met: 0 of 0\n" }

    svg = run_command("--only failing", input: lab).stdout
    expect svg.contains(">needs met: 0 of 0<") and svg.contains(">3 networks hidden<")
    expect svg.count("class=\"cable\"") == 3 and not svg.contains("class=\"tag\"")
  })
}

test "--only still checks the whole description" with scenarios {
  lab = "network 10\nnetwork 20\ndevice a\ndevice b\nneed 10 a b\nneed 20 a c\n"
  with_tool(() => {
    expect run_command("--check --only 10", input: lab)
      == CommandResult { exit_code: 1, stderr: "strands: line 6: device c isn't declared\n" }
  })
}

test "a bad list after --only is a wrong option, and nothing is written" with scenarios {
  (only, message) = each(
    ("10,99", "network 99 isn't declared"),
    ("40-50", "no network is declared in the range 40-50"),
    ("10,failing", "`failing` isn't a network's ID, such as 10"),
    ("all,10", "`all` has to stand alone"),
    ("none", "expected `all`, or IDs and ranges such as 10,20-29, but found `none`"),
    (",", "expected `all`, or IDs and ranges such as 10,20-29, but found `,`"),
  )

  rest = each("", " --check", " -o old.svg")

  // No other choice makes up for it, even one that shows every network.
  (earlier, later) = each(("", ""), ("--only all ", ""), ("", " --only all"))
  with_tool(() => {
    expect run_command("{earlier}--only {only}{later}{rest}", input: met_lab)
      == CommandResult { exit_code: 2, stderr: "strands: --only: {message}\n" }
    expect read_file("old.svg") == "old"
  })
}

// A lab with no needs. Only the networks that nas allows cross its one cable.
fn pxe_and_nas(ids: [Int], nas_allows: Str) -> Text {
  networks = ids.map(id => "network {id}\n").join("")
  devices = "device pxe\n  port eth0 all\ndevice nas\n  port eth0 {nas_allows}\n"
  "{networks}{devices}cable pxe:eth0 nas:eth0\n"
}

test "a second --only adds to the first" with scenarios {
  lab = pxe_and_nas([10, 20, 30], "10,30") + "need all pxe nas\n"
  stdout = "20 pxe to nas: allow at nas:eth0\nneeds met: 1 of 2\n"
  with_tool(() => {
    expect run_command("--check --only 20 --only 10", input: lab)
      == CommandResult { exit_code: 4, stdout }
    expect run_command("--check --only 99 --only 10", input: lab)
      == CommandResult { exit_code: 2, stderr: "strands: --only: network 99 isn't declared\n" }
  })
}

test "failing can be one of several choices, and a network that's chosen twice counts once"
    with scenarios {
  lab = pxe_and_nas([30, 10, 20, 40], "10,40") + "need all pxe nas\n"
  stdout = """
    30 pxe to nas: allow at nas:eth0
    20 pxe to nas: allow at nas:eth0
    needs met: 1 of 3

    """

  with_tool(() => {
    expect run_command("--only 10-20 --check --only failing --only 10", input: lab)
      == CommandResult { exit_code: 4, stdout }
  })
}

test "--check refuses a description with no needs, and writes nothing" with scenarios {
  lab = each("", pxe_and_nas([10, 20, 30], "10,30"), "device a\ndevice b\nneed all a b\n")
  rest = each("", " -o old.svg", " -o new.txt", " --only all", " --only failing", " --only 10")
  with_tool(() => {
    expect run_command("--check{rest}", input: lab)
      == CommandResult { exit_code: 2, stderr: "strands: no needs to check\n" }
    expect read_file("old.svg") == "old" and read_file("new.txt") is none
  })
}

test "--check passes if there are needs and --only hides them all" with scenarios {
  lab = pxe_and_nas([10, 20], "10") + "need 20 pxe nas\n"
  with_tool(() => {
    expect run_command("--check --only 10", input: lab)
      == CommandResult { stdout: "needs met: 0 of 0\n" }
  })
}

test "a network line that lists several IDs is a mistake" with scenarios {
  lab = """
    title Bench 3
    network 10 20 30  # the three test networks
    device a
      port 1 10-30
    device b
      port 1 10
    cable a:1 b:1
    need 10-30 a b

    """

  message = "`20 30` looks like more networks, but each network takes a line of its own"
  options = each("--check", "")
  with_tool(() => {
    expect run_command(options, input: lab)
      == CommandResult { exit_code: 1, stderr: "strands: line 2: {message}\n" }
  })
}

const bench = """
  title Bench 3
  network 10 management
  network 20 storage
  device switch
    port 1 10,20
    port 2 10
    port 3 10
    port 4 10
    port 5 none
  device pxe
    port eth0 10,20
  device nas
    port eth0 10,20
    port ipmi 10
  device laptop
    port eth0 10
  cable switch:1 pxe:eth0
  cable switch:2 nas:eth0
  cable switch:3 nas:ipmi
  cable switch:4 laptop:eth0
  need 10 pxe nas laptop
  need 20 pxe nas

  """

// A generator, a switch and 48 appliances, each on a network of its own.
fn rack() -> Text {
  var networks = "", ports = "", appliances = "", cables = "cable generator:tx switch:gen\n"
  for n in 1..=48 {
    networks.add("network {100 + n} dut{n} lan\n")
    ports.add("  port {n} {100 + n}\n")
    appliances.add("device dut{n}\n  port eth0 {100 + n}\n")
    cables.add("cable switch:{n} dut{n}:eth0\n")
  }

  devices = "device generator\n  port tx all\ndevice switch\n  port gen all\n{ports}{appliances}"
  "title Rack 7\n{networks}{devices}{cables}"
}

fn saved_picture(options: Str, lab: Str) -> Text {
  write_file("lab.txt", lab)
  expect run_command("{options} -o out.svg lab.txt") == CommandResult {}
  read_file("out.svg") else panic("the picture was saved")
}

// Returns the first text in each element of this class, such as a port's name.
fn texts(svg: Str, class: Str) -> List<Text> {
  svg.split_text("class=\"{class}\"").list()[1..].map(rest => {
    "{rest.cut_text("</").0.cut_last('>').1 else panic("an element's tag is closed")}"
  })
}

test "--trim leaves 3 of a rack's 50 devices, and shrinks the switch" with scenarios {
  with_tool(() => {
    svg = saved_picture("--only 105 --trim", rack())
    expect texts(svg, "device") == ["generator", "switch", "dut5"]
    expect texts(svg, "port") == ["generator:tx", "switch:gen", "switch:5", "dut5:eth0"]
    expect texts(svg, "name left-out-count") == ["47 devices left out"]
    expect svg.cut_text("height=\"").1?.cut('"').0.to_int() is some(height) and height < 400
  })
}

test "--trim keeps a break, an empty cable between drawn devices, and a port with no cable"
    with scenarios {
  with_tool(() => {
    svg = saved_picture("--only failing --trim", bench)
    expect texts(svg, "device") == ["switch", "pxe", "nas"]
    expect texts(svg, "port")
      == ["switch:1", "switch:2", "switch:3", "switch:5", "pxe:eth0", "nas:eth0", "nas:ipmi"]
    expect texts(svg, "cable")
      == ["switch:3 to nas:ipmi", "switch:1 to pxe:eth0", "switch:2 to nas:eth0"]
    expect svg.contains(">2<tspan class=\"alert\"> blocks 20; allow 20<")
    expect texts(svg, "name left-out-count") == ["1 device left out"]
  })
}

test "--trim works without --only, and keeps a device that has a network but no cable"
    with scenarios {
  lab = """
    network 10 management
    device switch
      port 1 10
      port 2 none
    device server
      port eth0 10
    device retired
      port eth0 none
    device shelf
    device spare
      port eth0 10
    cable switch:1 server:eth0
    cable switch:2 retired:eth0

    """

  with_tool(() => {
    svg = saved_picture("--trim", lab)
    expect texts(svg, "device") == ["switch", "server", "spare"]
    expect texts(svg, "port") == ["switch:1", "server:eth0", "spare:eth0"]
    expect texts(svg, "name left-out-count") == ["2 devices left out"]
    expect texts(saved_picture("", lab), "device").size == 5
  })
}

test "--trim still draws a picture if no device remains" with scenarios {
  with_tool(() => {
    svg = saved_picture("--only failing --trim", bench.replace("port 2 10", "port 2 10,20"))
    expect texts(svg, "title") == ["Bench 3"]
    expect texts(svg, "name report") == ["needs met: 0 of 0"]
    expect texts(svg, "device").is_empty()
    expect texts(svg, "name left-out-count") == ["4 devices left out"]
  })
}

test "--trim changes nothing if no device is idle" with scenarios {
  with_tool(() => {
    svg = saved_picture("--trim", bench)
    expect svg == saved_picture("", bench) and not svg.contains("left out")
  })
}

test "--trim has no effect on --check" with scenarios {
  stdout = "20 pxe to nas: allow at switch:2\nneeds met: 2 of 3\n"
  with_tool(() => {
    write_file("lab.txt", bench)
    expect run_command("--check --trim lab.txt") == CommandResult { exit_code: 4, stdout }
  })
}

test "--trim still checks the devices that it would leave out" with scenarios {
  with_tool(() => {
    write_file("lab.txt", bench.replace("laptop\n  port eth0 10", "laptop\n  port eth0 30"))
    expect run_command("--only 20 --trim -o out.svg lab.txt")
      == CommandResult { exit_code: 1, stderr: "strands: line 16: network 30 isn't declared\n" }
    expect read_file("out.svg") is none
  })
}

test "a title and a label keep a number that's written with a number sign" with scenarios {
  lab = """
    title Rack #3 # by the window
    network 10 customer #1
    network 20 #2 #old
    network 30 storage # 4 disks
    device switch
      port 1 all
    device server
      port eth0 all
    cable switch:1 server:eth0

    """

  with_tool(() => {
    svg = saved_picture("", lab)
    expect texts(svg, "title") == ["Rack #3"]
    expect texts(svg, "name")
      == ["customer #1", "1 island", "#2", "1 island", "storage", "1 island"]
  })
}

test "a number sign and a digit begin a comment anywhere else" with scenarios {
  lab = """
    #1 bench, by the window
    network 10 rack 20
    network 20 192.168.20.0/24
    network 30 40 #50
    network 60 #70
    device pxe
      port eth0 all
    device nas #2
      port eth0 10,30,60 #20
    cable pxe:eth0 nas:eth0
    need all pxe nas #3
    #need 10 pxe spare

    """

  stdout = "20 pxe to nas: allow at nas:eth0\nneeds met: 3 of 4\n"
  with_tool(() => {
    expect run_command("--check", input: lab) == CommandResult { exit_code: 4, stdout }
  })
}

test "each fix is worked out alone, even if together they close a loop" with scenarios {
  triangle = """
    network 10
    device a
      port b none
      port c none
    device b
      port a none
      port c none
    device c
      port a none
      port b none
    cable a:b b:a
    cable a:c c:a
    cable b:c c:b
    need 10 a b c
    need 10 b c

    """

  stdout = """
    10 a to b: allow at a:b, b:a
    10 a to c: allow at a:c, c:a
    10 b to c: allow at b:c, c:b
    needs met: 0 of 3

    """

  with_tool(() => {
    expect run_command("--check", input: triangle) == CommandResult { exit_code: 4, stdout }
  })
}

test "a description may come from Windows, with tabs, and its lines in any order" with scenarios {
  lines: List<Text> = [
    "\u{feff}need 5-25 server switch",
    "cable switch:Gi1/0:2 server:eth0",
    "",
    "device switch",
    "\tport Gi1/0:2 10, 20 30",
    "device server",
    "\tport eth0 010,30",
    "network 30",
    "network 20 storage",
    "network 10",
    "",
  ]

  stdout = "20 server to switch: allow at server:eth0\nneeds met: 1 of 2\n"
  with_tool(() => {
    expect run_command("--check -", input: lines.join("\r\n"))
      == CommandResult { exit_code: 4, stdout }
  })
}

// Its only need is met, though network 20 breaks.
const switch_and_server = """
  network 10
  network 20
  device switch
    port 1 all
    port 2 none
  device server
    port eth0 10
  cable switch:1 server:eth0
  need 10 server switch

  """

test "a lab whose needs are met is still refused a bad --out or --only" with scenarios {
  (arguments, exit_code, message) = each(
    ("lab.txt -o ./lab.txt", u8(2), "--out would overwrite the lab's description"),
    ("lab.txt -o missing/out.svg", u8(3), "\"missing/out.svg\": no such file or folder"),
    (
      "--check --only none",
      u8(2),
      "--only: expected `all`, or IDs and ranges such as 10,20-29, but found `none`",
    ),
  )

  with_tool(() => {
    write_file("lab.txt", switch_and_server)
    expect run_command(arguments, input: switch_and_server)
      == CommandResult { exit_code, stderr: "strands: {message}\n" }
    expect read_file("lab.txt") == switch_and_server
  })
}

test "--only failing doesn't choose a network for a break that nothing needs" with scenarios {
  with_tool(() => {
    expect run_command("--check --only failing", input: switch_and_server)
      == CommandResult { stdout: "needs met: 0 of 0\n" }
  })
}

const trimmed_picture: Str = embed "golden/trimmed.svg"

test "a picture with every kind of figure is the same, byte for byte" with scenarios {
  lab = """
    title Bench 3
    network 10 management
    network 20 storage
    network 30 spare
    device laptop
      port eth0 10
    device switch
      port 1 10
      port 2 all
    device server
      port eth0 10
      port eth1 20
    cable laptop:eth0 switch:1
    cable switch:2 server:eth0
    need 10,20 server switch

    """

  with_tool(() => {
    expect run_command("--only 20,30 --trim", input: lab)
      == CommandResult { stdout: trimmed_picture }
  })
}
