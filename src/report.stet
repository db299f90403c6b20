// Checks a lab's needs, and words what it finds.
import printf
import ./fixes { Direction, Fix, find_fixes }
import ./islands { first_reachable }
import ./lab { Lab, Need }

// A need that fails. It has no fix if no cables join its devices.
pub data Unmet { need: Need, fix: Fix? }

pub data Report { need_count: Size, unmet: List<Unmet> }

// Leaves out the needs of the hidden networks.
pub fn Report.new(lab: Lab, hidden: Set<Int> = Set()) -> Report {
  proved require lab.has_sound_cabling()

  needs = lab.needs.filter(need => not hidden.has(need.network))
  failing = failing_needs(lab, needs)
  fixes = fixes_for(lab, failing)
  Report {
    need_count: needs.size,
    unmet: failing.map(need => {
      Unmet { need, fix: fixes.get(need) else panic("every failing need was searched") }
    }),
  }
}

pub fn failing_networks(lab: Lab) -> List<Int> {
  Set.of(failing_needs(lab, lab.needs).map(need => need.network)).keys()
}

fn failing_needs(lab: Lab, needs: [Need]) -> List<Need> {
  var firsts_by_network = Map<Int, List<Int>>(), failing = List<Need>()
  for need in needs {
    firsts =
      firsts_by_network.get_or_insert_by(need.network, () => first_reachable(lab, need.network))
    if firsts[need.from] != firsts[need.to] { failing.push(need) }
  }

  failing
}

// One search serves all of a network's needs that share a device, so each need is searched from
// whichever of its devices has more needs.
fn fixes_for(lab: Lab, needs: [Need]) -> Map<Need, Fix?> {
  proved require lab.has_sound_cabling()

  var counts = List.filled(lab.devices.size, 0)
  for need in needs {
    counts[need.from] += 1
    counts[need.to] += 1
  }

  groups = needs.group_by(need => if counts[need.from] >= counts[need.to] {
    (need.network, need.from, Direction.from_hub)
  } else {
    (need.network, need.to, Direction.to_hub)
  })

  var fixes = Map<Need, Fix?>()
  for (network, hub, direction), group in groups {
    found = find_fixes(lab, network, hub, direction)
    for need in group {
      fixes[need] = found[if need.from == hub { need.to } else { need.from }]
    }
  }

  fixes
}

pub fn Report.is_all_met(self) -> Bool { @unmet.is_empty() }

pub fn Report.count_line(self) -> Text { "needs met: {@need_count - @unmet.size} of {@need_count}" }

pub fn Unmet.line(self, lab: Lab) -> Text {
  advice = if @fix is some(ports) {
    "allow at {ports.map(port => lab.port_name(port)).join(", ")}"
  } else {
    "no cables join them"
  }

  "{lab.networks[@need.network].id} {lab.devices[@need.from]} to {lab.devices[@need.to]}: {advice}"
}

// What `--check` writes. It may well go to a terminal, which a name mustn't be able to control.
pub fn Report.text(self, lab: Lab) -> Text {
  lines = @unmet.map(unmet => printf.replace_control_chars(unmet.line(lab))) + [@count_line()]
  lines.join("\n") + "\n"
}
