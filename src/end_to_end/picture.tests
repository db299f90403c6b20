// The picture as a whole. The scripts in test/ follow its lines.
import server/scenarios { CommandResult, run_command }
import ../main { with_tool }

const trimmed_picture: Str = embed "bench_trimmed.svg"

test "a picture with every kind of figure is the same, byte for byte" with scenarios {
  lab = """
    title Bench 3
    network 10 management
    network 20 storage
    network 30 spare
    device laptop
      port eth0 10
    device switch
      port 1 10
      port 2 all
    device server
      port eth0 10
      port eth1 20
    cable laptop:eth0 switch:1
    cable switch:2 server:eth0
    need 10,20 server switch

    """

  with_tool(() => {
    expect run_command("--only 20,30 --trim", input: lab)
      == CommandResult { stdout: trimmed_picture }
  })
}

test "a name can't add markup" with scenarios {
  with_tool(() => {
    svg = run_command("lab.txt").stdout
    expect svg.contains("&lt;b&gt;R&amp;D&lt;/b&gt;") and not svg.contains("<b>")
  })
}

test "an empty description is drawn as an empty lab" with scenarios {
  with_tool(() => {
    drawn = run_command("", input: "")
    expect drawn.exit_code == 0 and drawn.stdout.ends_with("</svg>\n")
    expect not drawn.stdout.contains("class=\"device\"") and not drawn.stdout.contains("island")
  })
}
