// Improves an order of strands, by swapping neighboring bunches wherever that removes a crossing or
// joins up strands that leave together. It never parts those. routing.stet explains the words.
import ./harness { Harness }
import ./routing { Group, Routing }
import ./wiring { Wire }

// The search stops after about this many steps, so that a large lab still takes only seconds, and
// gives the same picture on every machine.
const most_effort = 8_000_000_000
const effort_per_lookup = 100

// Twins cross the same strands, so the search only looks at the first of each set, and
// `twin_counts` says how many that one stands for.
type Search { routing: read Routing, twin_counts: Map<Int, Int>, effort: Int = 0 }

// Two bunches of strands that are to change places. Each is a set of first twins.
data Pair { upper: Set<Int>, lower: Set<Int> }

// Twins have to be side by side already.
pub fn untangle(edit harness: Harness, routing: Routing) {
  var twin_counts = Map<Int, Int>()
  for network in 0..routing.lab.networks.size { twin_counts.increment(routing.first_twin(network)) }
  var search = Search { routing, twin_counts }
  var has_improved = true
  while has_improved {
    has_improved = false
    for ribbon in 0..harness.ribbons.size {
      for pair in search.neighboring_bunches(harness, ribbon) {
        if search.effort > most_effort { return }
        if search.try_swap(edit harness, ribbon, pair) { has_improved = true }
      }
    }
  }
}

// Splits the ribbon into bunches in three ways: by twins, and by the runs at each of its ends.
fn Search.neighboring_bunches(self, harness: Harness, ribbon: Size) -> List<Pair> {
  found = harness.ribbons[ribbon]
  firsts = found.networks.filter(network => @routing.first_twin(network) == network)
  var splits: List<List<Set<Int>>> = [firsts.map(network => Set.of([network]))]
  for port in [found.from, found.to] {
    runs = firsts.chunks_by(network => @routing.group_at(port, network))
    splits.push_unique(runs.map(run => Set.of(run)))
  }

  var pairs = List<Pair>()
  for bunches in splits {
    for at in 1..bunches.size {
      pairs.push(Pair { upper: bunches[at - 1], lower: bunches[at] })
    }
  }

  pairs
}

// How often the pair crossed in a device before this try, and how often it does now.
data Tally { before: Int, now: Int }

// A ribbon to swap the pair in, to undo crossings that have appeared in `device`.
data Step { ribbon: Size, device: Int? = none }

// A swap in one cable often just pushes a crossing into the next device. So this chases such
// crossings along the cables that the pair shares, and then keeps the swaps up to the point where
// things were best. It returns whether it kept any.
fn Search.try_swap(edit self, edit harness: Harness, start: Size, pair: Pair) -> Bool {
  var steps: List<Step> = [Step { ribbon: start }], next = 0
  var swaps = List<Swap>(), seen = Set<Size>(), tallies = Map<Int, Tally>()
  var gain = 0, best_gain = 0, best_count = 0
  while steps.get(next) is some(step) and @effort <= most_effort {
    next += 1
    is_mended = step.device is some(device) and tallies[device].now <= tallies[device].before
    if is_mended or seen.has(step.ribbon) { continue }
    seen.add(step.ribbon)

    ends = [harness.ribbons[step.ribbon].from, harness.ribbons[step.ribbon].to]
    devices = ends.map(port => Int(@routing.lab.ports[port].device))
    for device in devices {
      if not tallies.has(device) {
        before = @crossings(harness, device, pair)
        tallies[device] = Tally { before, now: before }
      }
    }

    swap = @swap_in(edit harness, step.ribbon, pair) else continue
    swaps.push(swap)
    gain += swap.runs_joined
    for device in devices {
      now = @crossings(harness, device, pair)
      gain += replace(edit tallies[device].now, now) - now
      if now > tallies[device].before { steps.append(@steps_from(harness, device, pair)) }
    }

    if gain > best_gain {
      best_gain = gain
      best_count = swaps.size
    }
  }

  for swap in swaps[best_count..] { swap.undo(edit harness) }
  best_count > 0
}

fn Search.steps_from(self, harness: Harness, device: Int, pair: Pair) -> List<Step> {
  shared_ports = @routing.walls.all_ports(device).filter(port => {
    allowed = @routing.lab.ports[port].allowed
    pair.upper.any(network => allowed.has(network))
      and pair.lower.any(network => allowed.has(network))
  })

  shared_ports.map(port => Step { ribbon: harness.ribbon_at(port), device })
}

fn Search.wires(self, harness: Harness, device: Int, bunch: Set<Int>) -> List<Wire> {
  bunch.filter_map(
    network => (try @routing.route(device, network)).wire(network, @routing.walls, harness)
  )
}

fn Search.crossings(edit self, harness: Harness, device: Int, pair: Pair) -> Int {
  (upper, lower) = (@wires(harness, device, pair.upper), @wires(harness, device, pair.lower))
  lookups = (upper.size + lower.size) * (effort_per_lookup + @routing.lab.networks.size)
  @effort += @routing.walls.all_ports(device).size * (lookups + upper.size * lower.size)
  upper.sum(a => {
    @twin_counts[a.network] * lower.sum(b => @twin_counts[b.network] * wiring.crossings(a, b))
  })
}

// The strands in the lanes `first..middle` have changed places with those in `middle..end`.
data Swap { ribbon: Size, first: Size, middle: Size, end: Size, runs_joined: Int = 0 }

fn Swap.undo(self, edit harness: Harness) {
  harness.exchange(@ribbon, @first, @first + @end - @middle, @end)
}

// Does nothing if the swap would part strands that leave together. Nor does it if another strand
// lies among the pair's, as that one's crossings would change too.
fn Search.swap_in(edit self, edit harness: Harness, ribbon: Size, pair: Pair) -> Swap? {
  networks = harness.ribbons[ribbon].networks
  @effort += networks.size * effort_per_lookup
  a = try @lanes_of(networks, pair.upper)
  b = try @lanes_of(networks, pair.lower)
  if a.end != b.first and b.end != a.first { return none }

  swap = Swap {
    ribbon,
    first: min(a.first, b.first),
    middle: max(a.first, b.first),
    end: max(a.end, b.end),
  }

  before = @runs_at_ends(harness, ribbon)
  harness.exchange(ribbon, swap.first, swap.middle, swap.end)
  after = @runs_at_ends(harness, ribbon)
  if after[0] > before[0] or after[1] > before[1] {
    swap.undo(edit harness)
    return none
  }

  Swap { ..swap, runs_joined: before.sum() - after.sum() }
}

data Lanes { first: Size, end: Size }

// Returns none unless the bunch's strands are side by side.
fn Search.lanes_of(self, networks: [Int], bunch: Set<Int>) -> Lanes? {
  first = try networks.find_where(network => bunch.has(@routing.first_twin(network)))
  last = try networks.find_last_where(network => bunch.has(@routing.first_twin(network)))
  if not networks[first..last].all(network => bunch.has(@routing.first_twin(network))) {
    return none
  }

  Lanes { first, end: last + 1 }
}

// At each end of a ribbon, counts the runs of strands that go on.
fn Search.runs_at_ends(self, harness: Harness, ribbon: Size) -> List<Int> {
  found = harness.ribbons[ribbon]
  [found.from, found.to].map(port => {
    var count = 0, previous: Group? = none
    for network in found.networks {
      group = @routing.group_at(port, network)
      if group is :going_on(_) and previous != group { count += 1 }
      previous = group
    }

    count
  })
}
