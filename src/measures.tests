// Measures how good an order of strands is, for the tests of other modules.
import ./lab { Lab }
import ./setup { Setup }
import ./wiring

// Counts the crossings in all of the devices.
pub fn crossings_in(setup: Setup) -> Int {
  Setup { lab, walls, harness, .. } = setup
  var total = 0
  for device in 0..lab.devices.size {
    wires =
      wiring.routes(lab, walls, device).map((network, route) => route.wire(network, walls, harness))
    for index, wire in wires {
      total += wires[..index].sum(other => wiring.crossings(wire, other))
    }
  }

  total
}

// For each lane of a port, the other ports of its device that the strand goes on to.
fn exits_by_lane(lab: Lab, port: Int, lanes: [Int]) -> List<List<Int>> {
  lanes.map(network => {
    List.filled_by(lab.ports.size, other => Int(other)).filter(other => {
      other != port
        and lab.ports[other].device == lab.ports[port].device
        and lab.allows(port, network)
        and lab.allows(other, network)
    })
  })
}

// The exits of each run of neighboring strands that leave together.
pub fn runs_of_exits(lab: Lab, port: Int, lanes: [Int]) -> List<List<Int>> {
  runs = exits_by_lane(lab, port, lanes).chunks_by(exits => exits).map(run => run[0])
  runs.filter(exits => not exits.is_empty())
}

// Tries every order of the items, and says whether one passes. `is_good` has to pass each start of
// a good order too, so that a bad start needn't be finished.
pub fn has_good_order<T: Copy>(items: [T], is_good: fn([T]) -> Bool) -> Bool {
  var starts: List<List<Int>> = [[]]
  while starts.pop() is some(start) {
    if not is_good(start.map(at => items[at])) { continue }
    if start.size == items.size { return true }
    for next in 0..items.size {
      if not start.has(next) { starts.push(start + [Int(next)]) }
    }
  }

  false
}
