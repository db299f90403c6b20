"""A lab as the scripts see it. A port is known by its full name, such as "core:1"."""
import dataclasses


def device_of(port):
    return port.split(":")[0]


@dataclasses.dataclass
class Lab:
    ids: list
    ports: dict = dataclasses.field(default_factory=dict)  # The set of IDs that each port allows.
    cables: list = dataclasses.field(default_factory=list)
    spellings: dict = dataclasses.field(default_factory=dict)  # A port's IDs, if not written as a plain list.
    labels: dict = dataclasses.field(default_factory=dict)
    title: str = ""
    needs: list = dataclasses.field(default_factory=list)  # A network and two devices, with no repeats.

    def allow(self, port, networks):
        """Adds the port, or changes it. `networks` is some IDs, or else "all" or ranges such as "1-9,20-29"."""
        self.spellings.pop(port, None)
        if isinstance(networks, str):
            self.spellings[port] = networks
            networks = self.ids if networks == "all" else self.ids_in(networks)
        self.ports[port] = set(networks)

    def ids_in(self, ranges):
        ends = [[int(end) for end in item.split("-")] for item in ranges.split(",")]
        return [network for network in self.ids if any(low <= network <= high for low, high in ends)]

    def join(self, a, b, networks, b_networks=None):
        """Adds two ports and a cable between them. Both allow the same networks, unless b's are given."""
        self.allow(a, networks)
        self.allow(b, networks if b_networks is None else b_networks)
        self.cables.append((a, b))

    def devices(self):
        """Returns the devices in the order in which `describe` declares them."""
        return sorted(set(map(device_of, self.ports)))

    def describe(self):
        lines = [f"title {self.title}"] if self.title else []
        lines += [f"network {network} {self.labels.get(network, '')}" for network in self.ids]
        lines += [f"cable {a} {b}" for a, b in self.cables]
        lines += [f"need {network} {a} {b}" for network, a, b in self.needs]
        for device in self.devices():
            lines.append(f"device {device}")
            for port, allowed in self.ports.items():
                if device_of(port) == device:
                    spelling = self.spellings.get(port) or ",".join(map(str, allowed)) or "none"
                    lines.append(f"port {port.split(':')[1]} {spelling}")
        return "\n".join(lines)
