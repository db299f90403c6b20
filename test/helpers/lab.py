"""A lab as the scripts see it. A port is known by its full name, such as "core:1"."""
import dataclasses


def device_of(port):
    return port.split(":")[0]


@dataclasses.dataclass
class Lab:
    ids: list
    ports: dict  # The set of IDs that each port allows.
    cables: list
    spellings: dict  # How the description gives a port's IDs, if not as a plain list.
    labels: dict = dataclasses.field(default_factory=dict)
    title: str = ""
    needs: list = dataclasses.field(default_factory=list)  # A network and two devices, with no repeats.

    def devices(self):
        """Returns the devices in the order in which `describe` declares them."""
        return sorted(set(map(device_of, self.ports)))

    def describe(self):
        lines = [f"title {self.title}"] if self.title else []
        lines += [f"network {network} {self.labels.get(network, '')}" for network in self.ids]
        lines += [f"cable {a} {b}" for a, b in self.cables]
        lines += [f"need {network} {a} {b}" for network, a, b in self.needs]
        for device in self.devices():
            lines.append(f"device {device}")
            for port, allowed in self.ports.items():
                if device_of(port) == device:
                    spelling = self.spellings.get(port) or ",".join(map(str, allowed)) or "none"
                    lines.append(f"port {port.split(':')[1]} {spelling}")
        return "\n".join(lines)
