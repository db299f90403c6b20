// What `--check` reports, and its exit codes.
import server/scenarios { CommandResult, read_file, run_command }
import ../main { with_tool }
import ./labs { office, pxe_and_nas }

test "--check lists the needs that fail, in order, and exits with 4" with scenarios {
  lab = office + "need 20 nas pxe\nneed all pxe spare nas\n"
  stdout = """
    20 nas to pxe: allow at edge:1, edge:up, core:4
    30 pxe to spare: no cables join them
    30 pxe to nas: allow at core:4, edge:up, edge:1, nas:eth0
    10 pxe to spare: no cables join them
    20 pxe to spare: no cables join them
    needs met: 1 of 6

    """

  with_tool(() => {
    expect run_command("--check", input: lab) == CommandResult { exit_code: 4, stdout }
    expect run_command("--check -o report.txt", input: lab) == CommandResult { exit_code: 4 }
    expect read_file("report.txt") == stdout
  })
}

test "each fix is worked out alone, even if together they close a loop" with scenarios {
  triangle = """
    network 10
    device a
      port b none
      port c none
    device b
      port a none
      port c none
    device c
      port a none
      port b none
    cable a:b b:a
    cable a:c c:a
    cable b:c c:b
    need 10 a b c
    need 10 b c

    """

  stdout = """
    10 a to b: allow at a:b, b:a
    10 a to c: allow at a:c, c:a
    10 b to c: allow at b:c, c:b
    needs met: 0 of 3

    """

  with_tool(() => {
    expect run_command("--check", input: triangle) == CommandResult { exit_code: 4, stdout }
  })
}

test "only a check of a failing need exits with 4" with scenarios {
  failing = office + "need 20 nas pxe"
  with_tool(() => {
    expect run_command("--check met.txt") == CommandResult { stdout: "needs met: 1 of 1\n" }
    expect run_command("--check lab.txt").exit_code == 2
    expect run_command("", input: failing).exit_code == 0
    expect run_command("--check typo.txt").exit_code == 1
    expect run_command("--check met.txt -o met.txt").exit_code == 2
    expect run_command("--check -o x/y.txt", input: failing).exit_code == 3
  })
}

test "--check refuses a description with no needs, and writes nothing" with scenarios {
  lab = each("", pxe_and_nas([10, 20, 30], "10,30"), "device a\ndevice b\nneed all a b\n")
  rest = each("", " -o old.svg", " -o new.txt", " --only all", " --only failing", " --only 10")
  with_tool(() => {
    expect run_command("--check{rest}", input: lab)
      == CommandResult { exit_code: 2, stderr: "strands: no needs to check\n" }
    expect read_file("old.svg") == "old" and read_file("new.txt") is none
  })
}
