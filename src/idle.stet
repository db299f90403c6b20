// Decides which devices `--trim` leaves out of the picture.
import ./lab { Lab }
import ./report { Report }

// Returns the devices that no strand reaches, whole or broken, and that the report doesn't name.
// The lab's hidden networks have to be off its ports already.
pub fn idle_devices(lab: Lab, report: Report) -> Set<Int> {
  var is_busy = List.filled(lab.devices.size, false)
  for port in lab.ports {
    if not port.allowed.is_empty() { is_busy[port.device] = true }
  }

  // A device that only blocks a strand is where its break is drawn.
  for cable in lab.cables {
    (from, to) = (lab.ports[cable.from], lab.ports[cable.to])
    if not from.allowed.is_empty() { is_busy[to.device] = true }
    if not to.allowed.is_empty() { is_busy[from.device] = true }
  }

  for unmet in report.unmet {
    is_busy[unmet.need.from] = true
    is_busy[unmet.need.to] = true
    ports = unmet.fix else continue
    for port in ports { is_busy[lab.ports[port].device] = true }
  }

  Set.of(List.filled_by(is_busy.size, device => Int(device)).filter(device => not is_busy[device]))
}
