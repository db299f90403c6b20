import ./islands { islands }
import ./parse { parse }
import ./sample_labs { DeviceNumber, Parts, lab_of, network_count }

// Names the ports of the fix from the first device to the last.
fn fix_across(source: Str) -> Text? {
  lab = parse("network 1\n{source}").lab
  fix = try find_fixes(lab, 0, 0, :from_hub)[lab.devices.size - 1]
  fix.map(port => lab.port_name(port)).join(" ")
}

expect fix_across("device a\nport 1 1\ndevice b\nport 1 1") is none
expect fix_across("device a\nport 1 1\ndevice b\nport 1 1\ncable b:1 a:1") == ""
expect fix_across("device a\nport 1 none\ndevice b\nport 1 none\ncable b:1 a:1") == "a:1 b:1"

test "a tie goes to the fix whose first port was declared earliest, whatever comes after it" {
  expect fix_across("""
    device a
      port early none
      port late none
    device b
      port early none
      port late none
    cable a:late b:early
    cable a:early b:late
    """)
    == "a:early b:late"
}

test "fixes that start alike are told apart by their second ports" {
  expect fix_across("""
    device a
      port out none
    device hub
      port in 1
      port 1 1
      port 2 1
    device b
      port early none
      port late none
    cable a:out hub:in
    cable hub:1 b:late
    cable hub:2 b:early
    """)
    == "a:out b:early"
}

// Lists the ports that lack the network on every path of cables that visits no device twice.
fn ports_on_every_path(lab: Lab, network: Int, path: [Int], goal: Int) -> List<List<Int>> {
  here = path[path.size - 1]
  if here == goal { return [[]] }

  var found = List<List<Int>>()
  for cable in lab.cables {
    for (near, far) in [(Int(cable.from), Int(cable.to)), (Int(cable.to), Int(cable.from))] {
      next = Int(lab.ports[far].device)
      if lab.ports[near].device != here or path.has(next) { continue }
      lacking = [near, far].filter(port => not lab.ports[port].allowed.has(network))
      for rest in ports_on_every_path(lab, network, path + [next], goal) {
        found.push(lacking + rest)
      }
    }
  }

  found
}

test "a fix is the best that any path has, from whichever end it's searched" (
  parts: Parts,
  start: DeviceNumber,
) {
  lab = lab_of(parts)
  for network in 0..network_count {
    for goal, fix in find_fixes(lab, network, start, :from_hub) {
      candidates = ports_on_every_path(lab, network, [start], goal)
      fewest = candidates.map(ports => ports.size).min()
      expect fix == candidates.filter(ports => ports.size == fewest).min()
      expect fix == find_fixes(lab, network, goal, :to_hub)[start]
    }
  }
}

test "allowing the network at a fix's ports puts both devices in one island" (
  parts: Parts,
  start: DeviceNumber,
) {
  lab = lab_of(parts)
  for goal, fix in find_fixes(lab, 0, start, :from_hub) {
    if goal == start { continue }
    var mended = copy lab
    for port in fix else List.filled_by(lab.ports.size, port => Int(port)) {
      mended.ports[port].allowed.add(0)
    }

    is_met = islands(mended, 0).any(island => island.has(start) and island.has(goal))
    expect is_met == (fix is not none)
  }
}
