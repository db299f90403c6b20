// Finds the fewest ports that would also have to allow a network for it to reach another device.
import ./lab { Cable, Lab }

// The ports that don't allow the network along some path of cables, in the order passed.
pub type Fix = List<Int>

// Which way a search's paths run. A tie may be settled differently the other way.
pub type Direction = from_hub | to_hub

// For each device, returns its cables, each turned so that it leads away from the device.
fn exits_by_device(lab: Lab) -> List<List<Cable>> {
  var exits = List.filled(lab.devices.size, List<Cable>())
  for cable in lab.cables {
    exits[lab.ports[cable.from].device].push(cable)
    exits[lab.ports[cable.to].device].push(Cable { from: cable.to, to: cable.from })
  }

  exits
}

// Ports are numbered as they're declared, so comparing the lists settles a tie.
fn is_better(a: Fix, b: Fix) -> Bool { a.size < b.size or (a.size == b.size and a < b) }

data Visit { device: Size, fix: Fix }

fn Visit.is_before(self, other: Visit) -> Bool { is_better(@fix, other.fix) }

// Returns the best fix between the hub and each device. It's empty if the network already gets
// there, and none if no cables do. This is Dijkstra's search, with whole fixes for distances.
pub fn find_fixes(lab: Lab, network: Int, hub: Size, direction: Direction) -> List<Fix?> {
  exits = exits_by_device(lab)
  var best = List<Fix?>.filled(lab.devices.size, none), queue = Heap<Visit>()
  best[hub] = Fix()
  queue.push(Visit { device: hub, fix: [] }, (a, b) => a.is_before(b))

  while queue.pop((a, b) => a.is_before(b)) is some(visit) {
    if best[visit.device] != visit.fix { continue }
    for cable in exits[visit.device] {
      device = lab.ports[cable.to].device
      fix = extended(lab, network, visit.fix, cable, direction)
      if best[device] is some(known) and not is_better(fix, known) { continue }
      best[device] = fix
      queue.push(Visit { device, fix }, (a, b) => a.is_before(b))
    }
  }

  best
}

// Returns the fix for a path that also takes this cable, which leads away from the hub.
fn extended(lab: Lab, network: Int, fix: Fix, cable: Cable, direction: Direction) -> Fix {
  lacking = [Int(cable.from), Int(cable.to)].filter(port => not lab.allows(port, network))
  match direction {
    :from_hub => fix + lacking
    :to_hub => lacking.reversed() + fix
  }
}
