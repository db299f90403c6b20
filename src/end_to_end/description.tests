// How the command reads a description. parse.tests has the format's finer points.
import server/scenarios { CommandResult, run_command }
import ../main { saved_picture, texts, with_tool }

test "a description may come from Windows, with tabs, and its lines in any order" with scenarios {
  lines: List<Text> = [
    "\u{feff}need 5-25 server switch",
    "cable switch:Gi1/0:2 server:eth0",
    "",
    "device switch",
    "\tport Gi1/0:2 10, 20 30",
    "device server",
    "\tport eth0 010,30",
    "network 30",
    "network 20 storage",
    "network 10",
    "",
  ]

  stdout = "20 server to switch: allow at server:eth0\nneeds met: 1 of 2\n"
  with_tool(() => {
    expect run_command("--check -", input: lines.join("\r\n"))
      == CommandResult { exit_code: 4, stdout }
  })
}

test "a network line that lists several IDs is a mistake" with scenarios {
  lab = """
    title Bench 3
    network 10 20 30  # the three test networks
    device a
      port 1 10-30
    device b
      port 1 10
    cable a:1 b:1
    need 10-30 a b

    """

  message = "`20 30` looks like more networks, but each network takes a line of its own"
  options = each("--check", "")
  with_tool(() => {
    expect run_command(options, input: lab)
      == CommandResult { exit_code: 1, stderr: "strands: line 2: {message}\n" }
  })
}

test "a title and a label keep a number that's written with a number sign" with scenarios {
  lab = """
    title Rack #3 # by the window
    network 10 customer #1
    network 20 #2 #old
    network 30 storage # 4 disks
    device switch
      port 1 all
    device server
      port eth0 all
    cable switch:1 server:eth0

    """

  with_tool(() => {
    svg = saved_picture("", lab)
    expect texts(svg, "title") == ["Rack #3"]
    expect texts(svg, "name")
      == ["customer #1", "1 island", "#2", "1 island", "storage", "1 island"]
  })
}

test "a number sign and a digit begin a comment anywhere else" with scenarios {
  lab = """
    #1 bench, by the window
    network 10 rack 20
    network 20 192.168.20.0/24
    network 30 40 #50
    network 60 #70
    device pxe
      port eth0 all
    device nas #2
      port eth0 10,30,60 #20
    cable pxe:eth0 nas:eth0
    need all pxe nas #3
    #need 10 pxe spare

    """

  stdout = "20 pxe to nas: allow at nas:eth0\nneeds met: 3 of 4\n"
  with_tool(() => {
    expect run_command("--check", input: lab) == CommandResult { exit_code: 4, stdout }
  })
}
