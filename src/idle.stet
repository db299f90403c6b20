// Decides which devices `--trim` leaves out of the picture.
import ./excerpt { Excerpt }
import ./lab { Cable, Lab }
import ./report { Report, Unmet }

spec fn allows_any(lab: Lab, port: Int) -> Bool {
  lab.ports.get(port) is some(found) and not found.allowed.is_empty()
}

// Whether one of the device's ports allows a network, or either end of one of its cables does.
spec fn has_strand(lab: Lab, device: Int) -> Bool {
  (any port in lab.ports { port.device == device and not port.allowed.is_empty() })
    or any cable in lab.cables {
      (lab.is_port_of(cable.from, device) or lab.is_port_of(cable.to, device))
        and (allows_any(lab, cable.from) or allows_any(lab, cable.to))
    }
}

spec fn is_named_in(lab: Lab, unmet: Unmet, device: Int) -> Bool {
  device == unmet.need.from
    or device == unmet.need.to
    or (unmet.fix is some(ports) and any port in ports { lab.is_port_of(port, device) })
}

// Returns the devices that no strand reaches, whole or broken, and that the report doesn't name.
// The lab's hidden networks have to be off its ports already.
pub fn idle_devices(lab: Lab, report: Report) -> Set<Int> {
  claim every device in 0..lab.devices.size {
    result.has(device)
      == (not has_strand(lab, device)
        and not any unmet in report.unmet { is_named_in(lab, unmet, device) })
  }

  (reached, named) = (reached_devices(lab), named_devices(lab, report))
  devices = List.filled_by(lab.devices.size, device => Int(device))
  Set.of(devices).difference(reached).difference(named)
}

fn reached_devices(lab: Lab) -> Set<Int> {
  claim every device: Int { result.has(device) == has_strand(lab, device) }

  var reached = Set<Int>()
  for port in lab.ports {
    if not port.allowed.is_empty() { reached.add(port.device) }
  }

  // A device that only blocks a strand is where its break is drawn.
  for cable in lab.cables {
    (from, to) = (lab.ports[cable.from], lab.ports[cable.to])
    if not from.allowed.is_empty() or not to.allowed.is_empty() {
      reached.add(from.device)
      reached.add(to.device)
    }
  }

  reached
}

fn named_devices(lab: Lab, report: Report) -> Set<Int> {
  claim every device: Int {
    result.has(device) == any unmet in report.unmet { is_named_in(lab, unmet, device) }
  }

  var named = Set<Int>()
  for done, unmet in report.unmet {
    invariant every device: Int {
      named.has(device) == any earlier in report.unmet[..done] { is_named_in(lab, earlier, device) }
    }

    named.add(unmet.need.from)
    named.add(unmet.need.to)
    ports = unmet.fix else continue
    spec before = named
    for at, port in ports {
      invariant every device: Int {
        named.has(device)
          == (before.has(device) or any earlier in ports[..at] { lab.is_port_of(earlier, device) })
      }

      named.add(lab.ports[port].device)
    }
  }

  named
}

// Trimming can't make a lab look healthier than it is: a cable with a strand, whole or broken,
// stays.
pub proof fn trimming_hides_no_strand(lab: Lab, report: Report, cable: Cable, network: Int) {
  require lab.has_sound_cabling(), lab.cables.has(cable)
  require lab.ports[cable.from].allowed.has(network) or lab.ports[cable.to].allowed.has(network)
  claim if Excerpt(lab, idle_devices(lab, report)) returns drawn {
    any kept in drawn.lab.cables {
      drawn.ports[kept.from] == cable.from and drawn.ports[kept.to] == cable.to
    }
  }
}
