// Decides which devices `--trim` leaves out of the picture.
import ./excerpt { Excerpt }
import ./lab { Cable, Lab, Port }
import ./report { Report, Unmet }
import ./view { View }

spec fn allows_shown(view: View, port: Port) -> Bool {
  any network in port.allowed { not view.hidden.has(network) }
}

// Whether one of the device's ports allows a shown network, or either end of one of its cables
// does.
spec fn has_strand(view: View, device: Int) -> Bool {
  lab = view.described.lab
  (any port in lab.ports { port.device == device and allows_shown(view, port) })
    or any cable in lab.cables {
      (lab.is_port_of(cable.from, device) or lab.is_port_of(cable.to, device))
        and ((lab.ports.get(cable.from) is some(near) and allows_shown(view, near))
          or (lab.ports.get(cable.to) is some(far) and allows_shown(view, far)))
    }
}

spec fn is_named_in(lab: Lab, unmet: Unmet, device: Int) -> Bool {
  device == unmet.need.from
    or device == unmet.need.to
    or (unmet.fix is some(ports) and any port in ports { lab.is_port_of(port, device) })
}

// Returns the devices that no strand reaches, whole or broken, and that the report doesn't name.
pub fn idle_devices(view: View, report: Report) -> Set<Int> {
  claim every device in 0..view.described.lab.devices.size {
    result.has(device)
      == (not has_strand(view, device)
        and not any unmet in report.unmet { is_named_in(view.described.lab, unmet, device) })
  }

  (reached, named) = (reached_devices(view), named_devices(view.lab(), report))
  devices = List.filled_by(view.lab().devices.size, device => Int(device))
  Set.of(devices).difference(reached).difference(named)
}

fn reached_devices(view: View) -> Set<Int> {
  claim every device: Int { result.has(device) == has_strand(view, device) }

  lab = view.lab()
  has_tag = lab.ports.map(port => view.shows_any(port.allowed))
  var reached = Set<Int>()
  for at, port in lab.ports {
    if has_tag[at] { reached.add(port.device) }
  }

  // A device that only blocks a strand is where its break is drawn.
  for cable in lab.cables {
    if has_tag[cable.from] or has_tag[cable.to] {
      reached.add(lab.ports[cable.from].device)
      reached.add(lab.ports[cable.to].device)
    }
  }

  reached
}

fn named_devices(lab: Lab, report: Report) -> Set<Int> {
  claim every device: Int {
    result.has(device) == any unmet in report.unmet { is_named_in(lab, unmet, device) }
  }

  var named = Set<Int>()
  for done, unmet in report.unmet {
    invariant every device: Int {
      named.has(device) == any earlier in report.unmet[..done] { is_named_in(lab, earlier, device) }
    }

    named.add(unmet.need.from)
    named.add(unmet.need.to)
    ports = unmet.fix else continue
    spec before = named
    for at, port in ports {
      invariant every device: Int {
        named.has(device)
          == (before.has(device) or any earlier in ports[..at] { lab.is_port_of(earlier, device) })
      }

      named.add(lab.ports[port].device)
    }
  }

  named
}

// Trimming can't make a lab look healthier than it is: a cable with a strand, whole or broken,
// stays.
pub proof fn trimming_hides_no_strand(view: View, report: Report, cable: Cable, network: Int) {
  spec lab = view.described.lab

  require lab.has_sound_cabling(), lab.cables.has(cable), not view.hidden.has(network)
  require lab.ports[cable.from].allowed.has(network) or lab.ports[cable.to].allowed.has(network)

  claim if Excerpt(view, idle_devices(view, report)) returns drawn {
    any kept in drawn.lab.cables {
      drawn.ports[kept.from] == cable.from and drawn.ports[kept.to] == cable.to
    }
  }

  prove has_strand(view, lab.ports[cable.from].device), has_strand(view, lab.ports[cable.to].device)
}
