// Finds the fewest ports that would also have to allow a network for it to reach another device.
part proofs/fixes

import ./islands { can_travel_with, open_end }
import ./lab { Cable, Lab }

// The ports that don't allow the network along some path of cables, in the order passed.
pub type Fix = List<Int>

// Which way a search's paths run. A tie may be settled differently the other way.
pub type Direction = from_hub | to_hub

// Whether allowing the network at the fix's ports lets it travel between the devices, and no fewer
// ports would. If there's no fix, no ports at all would.
pub spec fn is_least_fix(lab: Lab, network: Int, a: Int, b: Int, fix: Fix?) -> Bool {
  count = lab.cables.size
  (fix is none or (fix is some(ports) and can_travel_with(lab, network, count, a, b, ports)))
    and every others: List<Int> {
      if can_travel_with(lab, network, count, a, b, others) {
        fix is some(fewest) and fewest.size <= others.size
      }
    }
}

// For each device, returns its cables, each turned so that it leads away from the device.
fn exits_by_device(lab: Lab) -> List<List<Cable>> {
  claim result.size == lab.devices.size
  claim every cable in lab.cables {
    has_exit(lab, result, cable.from, cable.to) and has_exit(lab, result, cable.to, cable.from)
  }

  claim every device, cables in result {
    every exit in cables { is_exit(lab, device, exit) }
  }

  var exits = List.filled(lab.devices.size, List<Cable>())
  for cable in lab.cables {
    exits[lab.ports[cable.from].device].push(cable)
    exits[lab.ports[cable.to].device].push(Cable { from: cable.to, to: cable.from })
  }

  exits
}

// Ports are numbered as they're declared, so comparing the lists settles a tie.
fn is_better(a: Fix, b: Fix) -> Bool { a.size < b.size or (a.size == b.size and a < b) }

data Visit { device: Size, fix: Fix }

fn Visit.is_before(self, other: Visit) -> Bool { is_better(@fix, other.fix) }

// The best fix so far for each device, and the devices whose cables have yet to be tried with it.
type Search { best: List<Fix?>, queue: Heap<Visit> }

fn Search.offer(edit self, device: Size, fix: Fix) {
  claim @best.size == old @best.size, device < @best.size
  claim every other in 0..@best.size { other == device or @best[other] == (old @best)[other] }
  claim @best[device] == (old @best)[device] or (@best[device] == fix and @is_waiting(device))
  claim has_at_most(@best, device, fix.size)
  claim if (old @best)[device] is some(known) { has_at_most(@best, device, known.size) }
  claim every other in 0..@best.size {
    if (old self).is_waiting(other) { @is_waiting(other) }
  }

  if @best[device] is some(known) and not is_better(fix, known) { return }
  @best[device] = fix
  @queue.push(Visit { device, fix }, (a, b) => a.is_before(b))
}

// Skips any visit whose fix has since been bettered.
fn Search.next_visit(edit self) -> Visit? {
  claim @best == old @best
  claim if result is some(visit) {
    visit.device < @best.size and @best[visit.device] == visit.fix
  }

  claim every device in 0..@best.size {
    if (old self).is_waiting(device) {
      result is some(visit) and (visit.device == device or @is_waiting(device))
    }
  }

  loop {
    invariant every device in 0..@best.size {
      if (old self).is_waiting(device) { @is_waiting(device) }
    }

    visit = try @queue.pop((a, b) => a.is_before(b))
    if @best[visit.device] == visit.fix { return visit }
  }
}

// Returns the best fix between the hub and each device. It's empty if the network already gets
// there, and none if no cables do. This is Dijkstra's search, with whole fixes for distances.
pub fn find_fixes(lab: Lab, network: Int, hub: Size, direction: Direction) -> List<Fix?> {
  proved require lab.has_sound_cabling()
  claim result.size == lab.devices.size
  claim every device, fix in result { is_least_fix(lab, network, hub, device, fix) }
  claim every device, fix in result { is_least_fix(lab, network, device, hub, fix) }

  exits = exits_by_device(lab)
  var search = Search { best: List<Fix?>.filled(lab.devices.size, none), queue: Heap() }
  search.offer(hub, Fix())
  proof travel_stays(lab, network, lab.cables.size, hub, [])

  loop {
    invariant search.best.size == exits.size, has_at_most(search.best, hub, 0)
    invariant all_work(lab, network, hub, search.best)
    invariant every device, cables in exits {
      search.is_waiting(device)
        or every cable in cables { is_tried(lab, network, search.best, cable) }
    }

    visit = search.next_visit() else break
    for done, cable in exits[visit.device] {
      invariant search.is_waiting(visit.device) or search.best[visit.device] == visit.fix
      invariant every device, cables in exits {
        search.is_waiting(device) or every at, other in cables {
          (device == visit.device and at >= done) or is_tried(lab, network, search.best, other)
        }
      }

      fix = extended(lab, network, visit.fix, cable, direction)
      proof one_cable_further(lab, network, hub, visit.device, cable, visit.fix, fix)
      search.offer(lab.ports[cable.to].device, fix)
    }
  }

  prove every device, fix in search.best { is_least_fix(lab, network, hub, device, fix) } by {
    settled_fixes_are_least(lab, network, hub, search.best, device)
  }

  prove every device, fix in search.best { is_least_fix(lab, network, device, hub, fix) } by {
    fixes_work_both_ways(lab, network, hub, device, fix)
  }

  search.best
}

// Returns the fix for a path that also takes this cable, which leads away from the hub.
fn extended(lab: Lab, network: Int, fix: Fix, cable: Cable, direction: Direction) -> Fix {
  claim result.size == fix.size + toll(lab, network, cable)
  claim every port in fix { result.has(port) }
  claim open_end(lab, cable.from, network, result) is not none
  claim open_end(lab, cable.to, network, result) is not none

  lacking = [Int(cable.from), Int(cable.to)].filter(port => not lab.allows(port, network))
  match direction {
    :from_hub => fix + lacking
    :to_hub => lacking.reversed() + fix
  }
}
