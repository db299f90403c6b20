"""Works out a lab's report slowly, from the words of README.md."""


def device_of(port):
    return port.split(":")[0]


def paths(lab, visited, goal):
    """Yields the ports along each path of cables that goes on to the goal, and revisits no device."""
    if visited[-1] == goal:
        yield []
        return
    for cable in lab.cables:
        for near, far in (cable, cable[::-1]):
            if device_of(near) == visited[-1] and device_of(far) not in visited:
                for rest in paths(lab, visited + [device_of(far)], goal):
                    yield [near, far] + rest


def fix_for(lab, network, a, b):
    """Returns no ports if the need is met, and None if no cables join its devices."""
    declared = sorted(lab.ports, key=device_of)
    fixes = ([port for port in path if network not in lab.ports[port]] for path in paths(lab, [a], b))
    return min(fixes, key=lambda fix: (len(fix), [declared.index(port) for port in fix]), default=None)


def chosen_networks(lab, choice):
    """`choice` is what follows one --only: "all", "failing" or a list of IDs."""
    if choice == "failing":
        return [need[0] for need in lab.needs if fix_for(lab, *need) != []]
    return lab.ids if choice == "all" else choice


def shown_networks(lab, choices):
    chosen = [network for choice in choices for network in chosen_networks(lab, choice)]
    return [network for network in lab.ids if not choices or network in chosen]


class Report:
    def __init__(self, lab, shown):
        needs = [need for need in lab.needs if need[0] in shown]
        self.lines, self.named_devices, self.has_needs = [], set(), bool(lab.needs)
        self.to_allow = {port: set() for port in lab.ports}
        for network, a, b in needs:
            fix = fix_for(lab, network, a, b)
            if fix != []:
                advice = f"allow at {', '.join(fix)}" if fix else "no cables join them"
                self.lines.append(f"{network} {a} to {b}: {advice}")
                self.named_devices |= {a, b, *map(device_of, fix or [])}
            for port in fix or []:
                self.to_allow[port].add(network)
        self.count = f"needs met: {len(needs) - len(self.lines)} of {len(needs)}"

    def is_red(self, blocking, network):
        return not self.has_needs or network in self.to_allow[blocking]
