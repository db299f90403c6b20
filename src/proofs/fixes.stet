// Shows that the search's fixes work, and that no shorter ones do.
part of fixes

spec fn device_of(lab: Lab, port: Int) -> Int {
  if lab.ports.get(port) is some(found) { Int(found.device) } else { -1 }
}

spec fn has_exit(lab: Lab, exits: [List<Cable>], from: Size, to: Size) -> Bool {
  exits.get(device_of(lab, from)) is some(cables) and cables.has(Cable { from, to })
}

spec fn is_exit(lab: Lab, device: Int, exit: Cable) -> Bool {
  device_of(lab, exit.from) == device
    and any cable in lab.cables { cable.joins(exit.from, exit.to) }
}

// How many of the cable's ports lack the network.
spec fn toll(lab: Lab, network: Int, cable: Cable) -> Int {
  Int(open_end(lab, cable.from, network, []) is none)
    + Int(open_end(lab, cable.to, network, []) is none)
}

spec fn has_at_most(best: [Fix?], device: Int, size: Int) -> Bool {
  best.get(device) is some(some(fix)) and fix.size <= size
}

spec fn Search.is_waiting(self, device: Int) -> Bool {
  any visit in @queue.items() {
    visit.device == device and @best.get(device) is some(some(fix)) and fix == visit.fix
  }
}

spec fn all_work(lab: Lab, network: Int, hub: Int, best: [Fix?]) -> Bool {
  every device, fix in best {
    if fix is some(ports) {
      can_travel_with(lab, network, lab.cables.size, hub, device, ports)
    }
  }
}

// Whether going along the cable would give its far end no shorter fix.
spec fn is_tried(lab: Lab, network: Int, best: [Fix?], cable: Cable) -> Bool {
  some(some(fix)) = best.get(device_of(lab, cable.from)) else return true
  has_at_most(best, device_of(lab, cable.to), fix.size + toll(lab, network, cable))
}

spec fn is_settled(lab: Lab, network: Int, best: [Fix?], cable: Cable) -> Bool {
  0 <= device_of(lab, cable.from) < best.size
    and 0 <= device_of(lab, cable.to) < best.size
    and is_tried(lab, network, best, cable)
    and is_tried(lab, network, best, Cable { from: cable.to, to: cable.from })
}

// That the fixes work

proof fn travel_stays(lab: Lab, network: Int, count: Int, a: Int, also: [Int]) {
  claim can_travel_with(lab, network, count, a, a, also)
}

proof fn more_ports_do_no_harm(
  lab: Lab,
  network: Int,
  count: Int,
  few: [Int],
  many: [Int],
  a: Int,
  b: Int,
) {
  require every port in few { many.has(port) }
  claim if can_travel_with(lab, network, count, a, b, few) {
    can_travel_with(lab, network, count, a, b, many)
  }
}

proof fn travel_goes_on(lab: Lab, network: Int, count: Int, also: [Int], a: Int, b: Int, c: Int) {
  claim if can_travel_with(lab, network, count, a, b, also)
      and can_travel_with(lab, network, count, b, c, also) {
    can_travel_with(lab, network, count, a, c, also)
  }
}

proof fn travel_goes_back(lab: Lab, network: Int, count: Int, also: [Int], a: Int, b: Int) {
  claim can_travel_with(lab, network, count, a, b, also)
    == can_travel_with(lab, network, count, b, a, also)
}

proof fn travel_crosses(lab: Lab, network: Int, count: Int, also: [Int], exit: Cable) {
  require 0 <= count <= lab.cables.size
  require any at in 0..count { lab.cables[at].joins(exit.from, exit.to) }
  claim if open_end(lab, exit.from, network, also) is some(near)
      and open_end(lab, exit.to, network, also) is some(far) {
    can_travel_with(lab, network, count, near, far, also)
  }

  travel_stays(lab, network, count - 1, device_of(lab, exit.from), also)
  travel_stays(lab, network, count - 1, device_of(lab, exit.to), also)
  if not lab.cables[count - 1].joins(exit.from, exit.to) {
    travel_crosses(lab, network, count - 1, also, exit)
  }
}

proof fn one_cable_further(
  lab: Lab,
  network: Int,
  hub: Int,
  near: Int,
  exit: Cable,
  before: [Int],
  after: [Int],
) {
  require is_exit(lab, near, exit),
    can_travel_with(lab, network, lab.cables.size, hub, near, before)
  require every port in before { after.has(port) }
  require open_end(lab, exit.from, network, after) is not none
  require open_end(lab, exit.to, network, after) is not none
  claim can_travel_with(lab, network, lab.cables.size, hub, device_of(lab, exit.to), after)

  more_ports_do_no_harm(lab, network, lab.cables.size, before, after, hub, near)
  travel_crosses(lab, network, lab.cables.size, after, exit)
  travel_goes_on(lab, network, lab.cables.size, after, hub, near, device_of(lab, exit.to))
}

// That no shorter ones do. Take the size of each device's fix as its height. A cable that some
// other list of ports opens rises by no more than its number of ports in that list. Each of those
// ports can be made level by lowering all that's above it by one, and once they all are, the
// network only travels on the level. So it can't climb further than the list is long.

spec fn height_at(heights: [Int], device: Int) -> Int { heights.get(device) else 0 }

spec fn rises_only_at(lab: Lab, network: Int, also: [Int], heights: [Int], steps: [Int]) -> Bool {
  every cable in lab.cables {
    if open_end(lab, cable.from, network, also) is some(near)
        and open_end(lab, cable.to, network, also) is some(far) {
      near < heights.size
        and far < heights.size
        and (heights[near] - heights[far]).abs()
          <= Int(steps.has(cable.from)) + Int(steps.has(cable.to))
    }
  }
}

proof fn travel_is_level(
  lab: Lab,
  network: Int,
  count: Int,
  also: [Int],
  heights: [Int],
  a: Int,
  b: Int,
) {
  require rises_only_at(lab, network, also, heights, [])
  claim if can_travel_with(lab, network, count, a, b, also) {
    height_at(heights, a) == height_at(heights, b)
  }
}

proof fn each_step_climbs_one(
  lab: Lab,
  network: Int,
  also: [Int],
  heights: [Int],
  steps: [Int],
  a: Int,
  b: Int,
) {
  require lab.has_sound_cabling(), rises_only_at(lab, network, also, heights, steps)
  require can_travel_with(lab, network, lab.cables.size, a, b, also)
  require 0 <= a < heights.size, 0 <= b < heights.size
  claim heights[b] - heights[a] <= steps.size
  decreases steps.size

  if steps.size == 0 {
    travel_is_level(lab, network, lab.cables.size, also, heights, a, b)
  } else if lab.cables.find_where(cable => cable.ends_at(steps[0])) is some(at) {
    cable = lab.cables[at]
    foot = min(
      height_at(heights, device_of(lab, cable.from)),
      height_at(heights, device_of(lab, cable.to)),
    )
    lowered = heights.map(height => if height > foot { height - 1 } else { height })
    each_step_climbs_one(lab, network, also, lowered, steps[1..], a, b)
  } else {
    each_step_climbs_one(lab, network, also, heights, steps[1..], a, b)
  }
}

proof fn settled_fixes_are_least(lab: Lab, network: Int, hub: Int, best: [Fix?], device: Int) {
  require lab.has_sound_cabling(), 0 <= device < best.size
  require has_at_most(best, hub, 0), all_work(lab, network, hub, best)
  require every cable in lab.cables { is_settled(lab, network, best, cable) }
  claim is_least_fix(lab, network, hub, device, best[device])

  prove every others: List<Int> {
    if can_travel_with(lab, network, lab.cables.size, hub, device, others) {
      has_at_most(best, device, others.size)
    }
  } by {
    // A device that has no fix is put out of reach.
    heights = best.map(fix => if fix is some(ports) { Int(ports.size) } else { others.size + 1 })
    each_step_climbs_one(lab, network, others, heights, others, hub, device)
  }
}

proof fn fixes_work_both_ways(lab: Lab, network: Int, a: Int, b: Int, fix: Fix?) {
  require is_least_fix(lab, network, a, b, fix)
  claim is_least_fix(lab, network, b, a, fix)

  if fix is some(ports) { travel_goes_back(lab, network, lab.cables.size, ports, a, b) }
  prove every others: List<Int> {
    can_travel_with(lab, network, lab.cables.size, b, a, others)
      == can_travel_with(lab, network, lab.cables.size, a, b, others)
  } by {
    travel_goes_back(lab, network, lab.cables.size, others, a, b)
  }
}
