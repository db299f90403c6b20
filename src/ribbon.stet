// The strands that lie side by side in one cable, or at a port that has no cable.
//
// A ribbon has a single order, which both ends of its cable read. So there's no way to say that two
// strands change places along a cable.
import ./lab { Lab }

// `networks` is in the order of the lanes, from top to bottom at the port `from`.
pub type Ribbon {
  pub readonly from: Size,
  pub readonly to: Size,
  pub readonly networks: List<Int>,
  at_first: ProofOnly<List<Int>>,
}
  // However a ribbon is reordered, no strand is added, dropped or repeated.
  claim is_permutation(@networks, @at_first)

pub spec fn Ribbon.is_reordering_of(self, other: Ribbon) -> Bool {
  @from == other.from and @to == other.to and @at_first == other.at_first
}

// Whether it joins these ports, and started with one strand for each network that either allows.
pub spec fn Ribbon.was_made_for(self, lab: Lab, from: Int, to: Int) -> Bool {
  @from == from and @to == to and lab.are_strands_between(from, to, @at_first)
}

// For a port with no cable, pass it as both ends.
pub fn Ribbon.new(lab: Lab, from: Size, to: Size) -> Ribbon {
  require from < lab.ports.size, to < lab.ports.size
  claim result.was_made_for(lab, from, to)
  claim result.at_first == lab.networks_between(from, to)

  networks = lab.networks_between(from, to)
  Ribbon { from, to, at_first: proof_only(networks), networks }
}

pub fn Ribbon.sort_by<K: Ordered>(edit self, key: fn(Int) -> K) {
  claim @at_first == old @at_first

  @networks.sort_by(key)
}

pub fn Ribbon.turn_over(edit self) {
  claim @at_first == old @at_first

  @networks.reverse()
}

// Exchanges the strands in the lanes `first..middle` with those in `middle..end`.
pub fn Ribbon.exchange(edit self, first: Size, middle: Size, end: Size) {
  require first <= middle <= end <= @networks.size
  claim @at_first == old @at_first

  @networks[first..end].rotate_left(middle - first)
}
