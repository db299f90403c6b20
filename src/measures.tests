// Measures how good an order of strands is, for the tests of other modules.
import ./harness { Harness }
import ./lab { Lab }
import ./placement { place }
import ./walls { arrange }
import ./wiring

pub fn crossings_in(lab: Lab, harness: Harness) -> Int {
  walls = arrange(lab, place(lab))
  var total = 0
  for device in 0..lab.devices.size {
    wires =
      wiring.routes(lab, walls, device).map((network, route) => route.wire(network, walls, harness))
    for index, wire in wires {
      total += wires[..index].sum(other => wiring.crossings(wire, other))
    }
  }

  total
}

// For each lane of a port, the other ports of its device that the strand goes on to.
fn exits_by_lane(lab: Lab, harness: Harness, port: Int) -> List<List<Int>> {
  harness.lanes(port).map(network => {
    List.filled_by(lab.ports.size, other => Int(other)).filter(other => {
      other != port
        and lab.ports[other].device == lab.ports[port].device
        and lab.allows(port, network)
        and lab.allows(other, network)
    })
  })
}

// The exits of each run of neighboring strands that leave together.
pub fn runs_of_exits(lab: Lab, harness: Harness, port: Int) -> List<List<Int>> {
  runs = exits_by_lane(lab, harness, port).chunks_by(exits => exits).map(run => run[0])
  runs.filter(exits => not exits.is_empty())
}
