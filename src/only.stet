// Works out which networks `--only` chooses. A choice is what follows one `--only`.
import ./lab { Description, Lab, Need }
import ./network_lists { Declared }
import ./report { failing_networks, is_met }
import ./view { View }

// Whether a check has to fail if this need does. With `failing`, that's true of every need.
pub spec fn asks_for(lab: Lab, choices: [Text], need: Need) -> Bool {
  any choice in choices {
    choice == "failing"
      or (Declared(lab.networks).read_word(choice) returns listed and listed.has(need.network))
  }
}

// Shows each network that any of the choices picks, or every network if there are no choices.
pub fn view_for(described: Description, choices: [Text]) -> View {
  whole = View { described }
  if choices.is_empty() { return whole }

  var chosen = Set<Int>()
  for done, choice in choices {
    invariant every need in described.needs {
      if asks_for(described.lab, choices[..done], need) {
        chosen.has(need.network) or is_met(described.lab, need)
      }
    }

    chosen.extend(chosen_networks(described, choice))
  }

  View { described, hidden: Set.of(whole.shown_networks()).difference(chosen) }
}

fn chosen_networks(described: Description, choice: Str) -> List<Int> {
  if choice == "failing" { return failing_networks(described) }
  Declared(described.lab.networks).read_word(choice)
}
