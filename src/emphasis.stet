// Decides what the picture shows in red, so that the diagram and the legend agree.
import ./excerpt { Excerpt }
import ./report { Report }
import ./view { View }

// `to_allow` has, for each port, the networks whose fixes name it.
pub type Emphasis { has_needs: Bool, to_allow: List<Set<Int>> }

pub fn Emphasis.new(view: View, report: Report) -> Emphasis {
  var to_allow = List.filled(view.lab().ports.size, Set<Int>())
  for unmet in report.unmet {
    ports = unmet.fix else continue
    for port in ports { to_allow[port].add(unmet.need.network) }
  }

  Emphasis { has_needs: view.has_needs(), to_allow }
}

// The same emphasis, with the ports numbered as they are in the excerpt.
pub fn Emphasis.for_excerpt(self, excerpt: Excerpt) -> Emphasis {
  Emphasis { has_needs: @has_needs, to_allow: excerpt.ports.map(port => @to_allow[port]) }
}

pub fn Emphasis.networks_to_allow(self, port: Int) -> List<Int> { @to_allow[port].keys() }

// Whether a break is red, and not gray.
pub fn Emphasis.is_red(self, blocked_at: Int, network: Int) -> Bool {
  not @has_needs or @to_allow[blocked_at].has(network)
}
