// Which of a description's networks are shown. The report and the picture are both made from a
// view, so they agree on that.
import ./lab { Description, Lab }

// Hiding a network leaves the description as it was. Only an Excerpt has it taken off the ports.
pub data View { described: read Description, hidden: Set<Int> = Set() }

// The whole lab, with its hidden networks too.
pub fn View.lab(self) -> read Lab { @described.lab }

// A lab has needs even if they're all hidden.
pub fn View.has_needs(self) -> Bool { not @described.needs.is_empty() }

pub fn View.shows(self, network: Int) -> Bool { not @hidden.has(network) }

pub fn View.shows_any(self, networks: Set<Int>) -> Bool {
  claim result == any network in networks { not @hidden.has(network) }

  prove if @hidden.has_all(networks) { networks.size <= @hidden.size }

  // The sizes spare a search through thousands of networks on a port that allows them all.
  networks.size > @hidden.size or not @hidden.has_all(networks)
}

pub fn View.shown_networks(self) -> List<Int> {
  List.filled_by(@lab().networks.size, network => Int(network)).filter(network => @shows(network))
}
