// Checks a lab's needs, and words what it finds.
import printf
import ./fixes { Direction, Fix, find_fixes, is_least_fix }
import ./islands { can_travel, first_reachable }
import ./lab { Description, Lab, Need }
import ./view { View }

// A need that fails. It has no fix if no cables join its devices.
pub data Unmet { need: Need, fix: Fix? }

pub data Report { need_count: Size, unmet: List<Unmet> }

pub spec fn is_met(lab: Lab, need: Need) -> Bool {
  can_travel(lab, need.network, lab.cables.size, need.from, need.to)
}

// Leaves out the needs of the hidden networks.
pub fn Report.new(view: View) -> Report {
  proved require view.described.lab.has_sound_cabling()
  spec whole = view.described.lab
  spec shown = view.described.needs.filter(need => not view.hidden.has(need.network))
  claim result.need_count == shown.size
  claim result.unmet.map(unmet => unmet.need) == shown.filter(need => not is_met(whole, need))
  claim every unmet in result.unmet {
    is_least_fix(whole, unmet.need.network, unmet.need.from, unmet.need.to, unmet.fix)
  }

  needs = view.described.needs.filter(need => view.shows(need.network))
  failing = failing_needs(view.lab(), needs)
  fixes = fixes_for(view.lab(), failing)
  Report {
    need_count: needs.size,
    unmet: failing.map(need => {
      Unmet { need, fix: fixes.get(need) else panic("every failing need was searched") }
    }),
  }
}

pub fn failing_networks(described: Description) -> List<Int> {
  claim every need in described.needs { is_met(described.lab, need) or result.has(need.network) }

  Set.of(failing_needs(described.lab, described.needs).map(need => need.network)).keys()
}

spec fn tells_travel(lab: Lab, network: Int, firsts: [Int]) -> Bool {
  every a in 0..firsts.size {
    every b in 0..firsts.size {
      (firsts[a] == firsts[b]) == can_travel(lab, network, lab.cables.size, a, b)
    }
  }
}

fn failing_needs(lab: Lab, needs: [Need]) -> List<Need> {
  claim result == needs.filter(need => not is_met(lab, need))

  var firsts_by_network = Map<Int, List<Int>>(), failing = List<Need>()
  for done, need in needs {
    invariant failing == needs[..done].filter(earlier => not is_met(lab, earlier))
    invariant every network, known in firsts_by_network { tells_travel(lab, network, known) }

    firsts =
      firsts_by_network.get_or_insert_by(need.network, () => first_reachable(lab, need.network))
    if firsts[need.from] != firsts[need.to] { failing.push(need) }
  }

  failing
}

// One search serves all of a network's needs that share a device, so each need is searched from
// whichever of its devices has more needs.
fn fixes_for(lab: Lab, needs: [Need]) -> Map<Need, Fix?> {
  proved require lab.has_sound_cabling()
  claim every need, fix in result { is_least_fix(lab, need.network, need.from, need.to, fix) }

  var counts = List.filled(lab.devices.size, 0)
  for need in needs {
    counts[need.from] += 1
    counts[need.to] += 1
  }

  groups = needs.group_by(need => if counts[need.from] >= counts[need.to] {
    (need.network, need.from, Direction.from_hub)
  } else {
    (need.network, need.to, Direction.to_hub)
  })

  var fixes = Map<Need, Fix?>()
  for (network, hub, direction), group in groups {
    invariant every need, fix in fixes { is_least_fix(lab, need.network, need.from, need.to, fix) }

    found = find_fixes(lab, network, hub, direction)
    prove every need in group {
      need.network == network and (need.from == hub or need.to == hub)
    }

    for need in group {
      fixes[need] = found[if need.from == hub { need.to } else { need.from }]
    }
  }

  fixes
}

pub fn Report.is_all_met(self) -> Bool { @unmet.is_empty() }

pub fn Report.count_line(self) -> Text { "needs met: {@need_count - @unmet.size} of {@need_count}" }

pub fn Unmet.line(self, lab: Lab) -> Text {
  advice = if @fix is some(ports) {
    "allow at {ports.map(port => lab.port_name(port)).join(", ")}"
  } else {
    "no cables join them"
  }

  "{lab.networks[@need.network].id} {lab.devices[@need.from]} to {lab.devices[@need.to]}: {advice}"
}

// What `--check` writes. It may well go to a terminal, which a name mustn't be able to control.
pub fn Report.text(self, lab: Lab) -> Text {
  lines = @unmet.map(unmet => printf.replace_control_chars(unmet.line(lab))) + [@count_line()]
  lines.join("\n") + "\n"
}
