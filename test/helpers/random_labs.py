"""Makes small random labs."""
import itertools

from .lab import Lab, device_of


def random_lab(rng):
    ids = rng.sample(range(1, rng.choice([30, 5000])), rng.randint(1, 14))
    devices = [f"d{n}" + "-long" * rng.choice([0, 0, 4]) for n in range(rng.randint(1, 9))]
    density = rng.choice([0.2, 0.5, 0.9])
    ports, cables = {}, []

    def some_networks():
        return {network for network in ids if rng.random() < density}

    def add_port(allowed):
        name = f"{rng.choice(devices)}:p{len(ports)}"
        ports[name] = allowed
        return name

    for _ in range(rng.randint(0, 14)):
        allowed = some_networks()
        cables.append((add_port(allowed), add_port(rng.choice([allowed, some_networks()]))))
    for _ in range(rng.randint(0, 4)):
        add_port(some_networks())
    spellings = {port: abbreviate(rng, ids, ports[port]) for port in ports if rng.random() < 0.5}
    return Lab(ids, ports, cables, spellings)


def abbreviate(rng, ids, allowed):
    """Spells a set of IDs as `all`, or as ranges, whose ends needn't be IDs that are declared."""
    if allowed == set(ids):
        return "all"
    ranges = []
    for is_allowed, run in itertools.groupby(sorted(ids), lambda network: network in allowed):
        if is_allowed:
            run = list(run)
            lowest = max((other + 1 for other in ids if other < run[0]), default=0)
            highest = min((other - 1 for other in ids if other > run[-1]), default=run[-1] + 9)
            ranges.append(f"{rng.choice([lowest, run[0]])}-{rng.choice([run[-1], highest])}")
    return ",".join(ranges)


def wordy_lab(rng):
    """Returns a random lab whose names, labels and IDs may be long, or in other scripts."""
    def word():
        letters = rng.choice(["W", "Gi1/0/", "<&>", "交换机", "re\u0301seau"])
        return letters * rng.choice([1, 1, 2, 5, 25])

    def phrase():
        return " ".join(word() for _ in range(rng.randint(0, 3)))

    lab = random_lab(rng)
    scale = rng.choice([1, 1000, 10**15])
    devices = {device: device + word() for device in lab.devices()}
    names = {port: f"{devices[device_of(port)]}:{word()}-{n}" for n, port in enumerate(lab.ports)}
    ids = [network * scale for network in lab.ids]
    ports = {names[port]: {network * scale for network in allowed} for port, allowed in lab.ports.items()}
    cables = [(names[a], names[b]) for a, b in lab.cables]
    return Lab(ids, ports, cables, labels={network: phrase() for network in ids}, title=phrase())


def with_needs(rng, lab):
    pairs = itertools.combinations(lab.devices(), 2)
    needs = [(network, *rng.sample(pair, 2)) for pair in pairs for network in lab.ids]
    lab.needs = rng.sample(needs, min(len(needs), rng.choice([1, 3, 20])))
    return lab
