// These tests run the real main on a simulated machine, and try its files and streams. Those in
// end_to_end/ run it too, with a file for each option or subject.
import server/scenarios { CommandResult, check_all_or_nothing, read_file, run_command, write_file }
import ./end_to_end/labs { met_lab, split_lab, switch_and_server }

pub fn with_tool(scene: fn()) {
  files = [
    ("lab.txt", split_lab),
    ("met.txt", met_lab),
    ("typo.txt", "device a\nport 1 10"),
    ("old.svg", "old"),
  ]

  scenarios.run(main, autostart: false, files: files.map(x => (x.0, x.1.bytes)), scene)
}

pub fn saved_picture(options: Str, lab: Str) -> Text {
  write_file("lab.txt", lab)
  expect run_command("{options} -o out.svg lab.txt") == CommandResult {}
  read_file("out.svg") else panic("the picture was saved")
}

// Returns the first text in each element of this class, such as a port's name.
pub fn texts(svg: Str, class: Str) -> List<Text> {
  svg.split_text("class=\"{class}\"").list()[1..].map(rest => {
    "{rest.cut_text("</").0.cut_last('>').1 else panic("an element's tag is closed")}"
  })
}

test "prints or saves the same picture, from a file or standard input" with scenarios {
  with_tool(() => {
    printed = run_command("lab.txt")
    expect printed.exit_code == 0 and printed.stderr == ""
    expect printed.stdout.starts_with("<svg ") and printed.stdout.contains(">2 islands<")
    expect run_command("", input: split_lab) == printed
    expect run_command("- -o -", input: split_lab) == printed
    expect run_command("lab.txt -o old.svg") == CommandResult {}
    expect read_file("old.svg") == printed.stdout
  })
}

test "a mistake in the lab draws nothing, and leaves the old picture alone" with scenarios {
  with_tool(() => {
    expect run_command("typo.txt -o old.svg")
      == CommandResult { exit_code: 1, stderr: "strands: line 2: network 10 isn't declared\n" }
    expect read_file("old.svg") == "old"
  })
}

test "the picture never replaces the lab's description" with scenarios {
  with_tool(() => {
    expect run_command("lab.txt -o ./lab.txt") == CommandResult {
      exit_code: 2,
      stderr: "strands: --out would overwrite the lab's description\n",
    }

    expect read_file("lab.txt") == split_lab
  })
}

test "a file that can't be read or written has its own exit code" with scenarios {
  with_tool(() => {
    expect run_command("x")
      == CommandResult { exit_code: 2, stderr: "strands: \"x\": no such file or folder\n" }
    expect run_command("lab.txt -o x/y.svg")
      == CommandResult { exit_code: 3, stderr: "strands: \"x/y.svg\": no such file or folder\n" }
  })
}

test "a lab whose needs are met is still refused a bad --out or --only" with scenarios {
  (arguments, exit_code, message) = each(
    ("lab.txt -o ./lab.txt", u8(2), "--out would overwrite the lab's description"),
    ("lab.txt -o missing/out.svg", u8(3), "\"missing/out.svg\": no such file or folder"),
    (
      "--check --only none",
      u8(2),
      "--only: expected `all`, or IDs and ranges such as 10,20-29, but found `none`",
    ),
  )

  with_tool(() => {
    write_file("lab.txt", switch_and_server)
    expect run_command(arguments, input: switch_and_server)
      == CommandResult { exit_code, stderr: "strands: {message}\n" }
    expect read_file("lab.txt") == switch_and_server
  })
}

test "the picture is saved whole or not at all, despite a kill, a power loss or a failing disk"
    with scenarios {
  out = each("old.svg", "new.svg")
  with_tool(() => check_all_or_nothing("lab.txt -o {out}"))
}

test "the report is saved whole or not at all" with scenarios {
  with_tool(() => check_all_or_nothing("met.txt --check -o old.svg"))
}
