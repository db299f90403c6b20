// Which devices `--trim` leaves out, and what it leaves alone.
import server/scenarios { CommandResult, read_file, run_command, write_file }
import ../main { saved_picture, texts, with_tool }

const bench = """
  title Bench 3
  network 10 management
  network 20 storage
  device switch
    port 1 10,20
    port 2 10
    port 3 10
    port 4 10
    port 5 none
  device pxe
    port eth0 10,20
  device nas
    port eth0 10,20
    port ipmi 10
  device laptop
    port eth0 10
  cable switch:1 pxe:eth0
  cable switch:2 nas:eth0
  cable switch:3 nas:ipmi
  cable switch:4 laptop:eth0
  need 10 pxe nas laptop
  need 20 pxe nas

  """

// A generator, a switch and 48 appliances, each on a network of its own.
fn rack() -> Text {
  var networks = "", ports = "", appliances = "", cables = "cable generator:tx switch:gen\n"
  for n in 1..=48 {
    networks.add("network {100 + n} dut{n} lan\n")
    ports.add("  port {n} {100 + n}\n")
    appliances.add("device dut{n}\n  port eth0 {100 + n}\n")
    cables.add("cable switch:{n} dut{n}:eth0\n")
  }

  devices = "device generator\n  port tx all\ndevice switch\n  port gen all\n{ports}{appliances}"
  "title Rack 7\n{networks}{devices}{cables}"
}

test "--trim leaves 3 of a rack's 50 devices, and shrinks the switch" with scenarios {
  with_tool(() => {
    svg = saved_picture("--only 105 --trim", rack())
    expect texts(svg, "device") == ["generator", "switch", "dut5"]
    expect texts(svg, "port") == ["generator:tx", "switch:gen", "switch:5", "dut5:eth0"]
    expect texts(svg, "name left-out-count") == ["47 devices left out"]
    expect svg.cut_text("height=\"").1?.cut('"').0.to_int() is some(height) and height < 400
  })
}

test "--trim keeps a break, an empty cable between drawn devices, and a port with no cable"
    with scenarios {
  with_tool(() => {
    svg = saved_picture("--only failing --trim", bench)
    expect texts(svg, "device") == ["switch", "pxe", "nas"]
    expect texts(svg, "port")
      == ["switch:1", "switch:2", "switch:3", "switch:5", "pxe:eth0", "nas:eth0", "nas:ipmi"]
    expect texts(svg, "cable")
      == ["switch:3 to nas:ipmi", "switch:1 to pxe:eth0", "switch:2 to nas:eth0"]
    expect svg.contains(">2<tspan class=\"alert\"> blocks 20; allow 20<")
    expect texts(svg, "name left-out-count") == ["1 device left out"]
  })
}

test "--trim works without --only, and keeps a device that has a network but no cable"
    with scenarios {
  lab = """
    network 10 management
    device switch
      port 1 10
      port 2 none
    device server
      port eth0 10
    device retired
      port eth0 none
    device shelf
    device spare
      port eth0 10
    cable switch:1 server:eth0
    cable switch:2 retired:eth0

    """

  with_tool(() => {
    svg = saved_picture("--trim", lab)
    expect texts(svg, "device") == ["switch", "server", "spare"]
    expect texts(svg, "port") == ["switch:1", "server:eth0", "spare:eth0"]
    expect texts(svg, "name left-out-count") == ["2 devices left out"]
    expect texts(saved_picture("", lab), "device").size == 5
  })
}

test "--trim still draws a picture if no device remains" with scenarios {
  with_tool(() => {
    svg = saved_picture("--only failing --trim", bench.replace("port 2 10", "port 2 10,20"))
    expect texts(svg, "title") == ["Bench 3"]
    expect texts(svg, "name report") == ["needs met: 0 of 0"]
    expect texts(svg, "device").is_empty()
    expect texts(svg, "name left-out-count") == ["4 devices left out"]
  })
}

test "--trim changes nothing if no device is idle" with scenarios {
  with_tool(() => {
    svg = saved_picture("--trim", bench)
    expect svg == saved_picture("", bench) and not svg.contains("left out")
  })
}

test "--trim has no effect on --check" with scenarios {
  stdout = "20 pxe to nas: allow at switch:2\nneeds met: 2 of 3\n"
  with_tool(() => {
    write_file("lab.txt", bench)
    expect run_command("--check --trim lab.txt") == CommandResult { exit_code: 4, stdout }
  })
}

test "--trim still checks the devices that it would leave out" with scenarios {
  with_tool(() => {
    write_file("lab.txt", bench.replace("laptop\n  port eth0 10", "laptop\n  port eth0 30"))
    expect run_command("--only 20 --trim -o out.svg lab.txt")
      == CommandResult { exit_code: 1, stderr: "strands: line 16: network 30 isn't declared\n" }
    expect read_file("out.svg") is none
  })
}
