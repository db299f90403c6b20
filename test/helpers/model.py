"""Works out slowly, from the words of README.md, what a lab's report says and what its picture shows."""
from .lab import device_of


def groups_of(items, are_joined):
    groups = []
    for item in items:
        joined = [group for group in groups if any(are_joined(item, other) for other in group)]
        groups = [group for group in groups if group not in joined] + [sum(joined, [item])]
    return groups


def paths(lab, visited, goal):
    """Yields the ports along each path of cables that goes on to the goal, and revisits no device."""
    if visited[-1] == goal:
        yield []
        return
    for cable in lab.cables:
        for near, far in (cable, cable[::-1]):
            if device_of(near) == visited[-1] and device_of(far) not in visited:
                for rest in paths(lab, visited + [device_of(far)], goal):
                    yield [near, far] + rest


def fix_for(lab, network, a, b):
    """Returns no ports if the need is met, and None if no cables join its devices."""
    declared = sorted(lab.ports, key=device_of)
    fixes = ([port for port in path if network not in lab.ports[port]] for path in paths(lab, [a], b))
    return min(fixes, key=lambda fix: (len(fix), [declared.index(port) for port in fix]), default=None)


def chosen_networks(lab, choice):
    """`choice` is what follows one --only: "all", "failing" or a list of IDs."""
    if choice == "failing":
        return [need[0] for need in lab.needs if fix_for(lab, *need) != []]
    return lab.ids if choice == "all" else choice


def shown_networks(lab, choices):
    chosen = [network for choice in choices for network in chosen_networks(lab, choice)]
    return [network for network in lab.ids if not choices or network in chosen]


class Report:
    def __init__(self, lab, shown):
        needs = [need for need in lab.needs if need[0] in shown]
        self.lines, self.named_devices, self.has_needs = [], set(), bool(lab.needs)
        self.to_allow = {port: set() for port in lab.ports}
        for network, a, b in needs:
            fix = fix_for(lab, network, a, b)
            if fix != []:
                advice = f"allow at {', '.join(fix)}" if fix else "no cables join them"
                self.lines.append(f"{network} {a} to {b}: {advice}")
                self.named_devices |= {a, b, *map(device_of, fix or [])}
            for port in fix or []:
                self.to_allow[port].add(network)
        self.count = f"needs met: {len(needs) - len(self.lines)} of {len(needs)}"

    def answer_to_check(self):
        """Returns the exit code, the output and the errors of --check."""
        if not self.has_needs:
            return 2, "", "strands: no needs to check\n"
        return 4 if self.lines else 0, "".join(f"{line}\n" for line in self.lines + [self.count]), ""

    def is_red(self, blocking, network):
        return not self.has_needs or network in self.to_allow[blocking]


def trimmed(ports, cables, report):
    """Returns the devices, ports and cables that --trim draws. `ports` has only the shown networks."""
    devices = {device_of(port) for port in ports if ports[port]} | report.named_devices
    devices |= {device_of(port) for a, b in cables if ports[a] != ports[b] for port in (a, b)}
    cut = [cable for cable in cables if not set(map(device_of, cable)) <= devices]
    kept = [port for port in ports if device_of(port) in devices and not any(port in cable for cable in cut)]
    return devices, {port: ports[port] for port in kept}, [cable for cable in cables if cable not in cut]


class Expected:
    """What the picture has to show. `devices`, `ports` and `cables` are those that are drawn."""

    def __init__(self, lab, choices, trim):
        self.lab = lab
        self.ids = shown_networks(lab, choices)
        self.report = Report(lab, self.ids)
        ports = {port: allowed & set(self.ids) for port, allowed in lab.ports.items()}
        drawn = trimmed(ports, lab.cables, self.report) if trim else (set(lab.devices()), ports, lab.cables)
        self.devices, self.ports, self.cables = drawn
