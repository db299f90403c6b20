// Which networks `--only` chooses, and what it refuses.
import server/scenarios { CommandResult, read_file, run_command }
import ../main { with_tool }
import ./labs { met_lab, office, pxe_and_nas, switch_and_server }

test "--only limits the report to some networks' needs" with scenarios {
  lab = office + "need 10 pxe core edge nas\nneed 20,30 pxe core\nneed 20 core nas\n"
  failure = "20 core to nas: allow at core:4, edge:up, edge:1\n"
  (only, exit_code, stdout) = each(
    ("10,25-35", u8(0), "needs met: 4 of 4\n"),
    ("failing", u8(4), failure + "needs met: 1 of 2\n"),
    ("all", u8(4), failure + "needs met: 5 of 6\n"),
  )

  with_tool(() => {
    expect run_command("--only {only} --check", input: lab) == CommandResult { exit_code, stdout }
  })
}

test "--check passes if there are needs and --only hides them all" with scenarios {
  lab = pxe_and_nas([10, 20], "10") + "need 20 pxe nas\n"
  with_tool(() => {
    expect run_command("--check --only 10", input: lab)
      == CommandResult { stdout: "needs met: 0 of 0\n" }
  })
}

test "--only failing shows no network if every need is met" with scenarios {
  lab = office + "need 10 pxe nas"
  with_tool(() => {
    expect run_command("--only failing --check", input: lab)
      == CommandResult { stdout: "needs met: 0 of 0\n" }

    svg = run_command("--only failing", input: lab).stdout
    expect svg.contains(">needs met: 0 of 0<") and svg.contains(">3 networks hidden<")
    expect svg.count("class=\"cable\"") == 3 and not svg.contains("class=\"tag\"")
  })
}

test "--only failing doesn't choose a network for a break that nothing needs" with scenarios {
  with_tool(() => {
    expect run_command("--check --only failing", input: switch_and_server)
      == CommandResult { stdout: "needs met: 0 of 0\n" }
  })
}

test "a second --only adds to the first" with scenarios {
  lab = pxe_and_nas([10, 20, 30], "10,30") + "need all pxe nas\n"
  stdout = "20 pxe to nas: allow at nas:eth0\nneeds met: 1 of 2\n"
  with_tool(() => {
    expect run_command("--check --only 20 --only 10", input: lab)
      == CommandResult { exit_code: 4, stdout }
    expect run_command("--check --only 99 --only 10", input: lab)
      == CommandResult { exit_code: 2, stderr: "strands: --only: network 99 isn't declared\n" }
  })
}

test "failing can be one of several choices, and a network that's chosen twice counts once"
    with scenarios {
  lab = pxe_and_nas([30, 10, 20, 40], "10,40") + "need all pxe nas\n"
  stdout = """
    30 pxe to nas: allow at nas:eth0
    20 pxe to nas: allow at nas:eth0
    needs met: 1 of 3

    """

  with_tool(() => {
    expect run_command("--only 10-20 --check --only failing --only 10", input: lab)
      == CommandResult { exit_code: 4, stdout }
  })
}

test "a bad list after --only is a wrong option, and nothing is written" with scenarios {
  (only, message) = each(
    ("10,99", "network 99 isn't declared"),
    ("40-50", "no network is declared in the range 40-50"),
    ("10,failing", "`failing` isn't a network's ID, such as 10"),
    ("all,10", "`all` has to stand alone"),
    ("none", "expected `all`, or IDs and ranges such as 10,20-29, but found `none`"),
    (",", "expected `all`, or IDs and ranges such as 10,20-29, but found `,`"),
  )

  rest = each("", " --check", " -o old.svg")

  // No other choice makes up for it, even one that shows every network.
  (earlier, later) = each(("", ""), ("--only all ", ""), ("", " --only all"))
  with_tool(() => {
    expect run_command("{earlier}--only {only}{later}{rest}", input: met_lab)
      == CommandResult { exit_code: 2, stderr: "strands: --only: {message}\n" }
    expect read_file("old.svg") == "old"
  })
}

test "--only still checks the whole description" with scenarios {
  lab = "network 10\nnetwork 20\ndevice a\ndevice b\nneed 10 a b\nneed 20 a c\n"
  with_tool(() => {
    expect run_command("--check --only 10", input: lab)
      == CommandResult { exit_code: 1, stderr: "strands: line 6: device c isn't declared\n" }
  })
}
