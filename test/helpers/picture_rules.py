"""Draws a lab with the built program, $PROGRAM. What the picture shows has to be what the lab's
description says."""
import dataclasses
import itertools
import os
import subprocess

from .lettering_rules import check_figure, check_lettering, style_of
from .model import Report, device_of, shown_networks
from .paint_rules import check_paint, cross_colors, is_red
from .picture_reader import Picture, bounds, bounds_of, distance, ever_cross, overlap, segments, trace

STRAND_WIDTH = 4


@dataclasses.dataclass
class Lab:
    ids: list
    ports: dict  # The set of IDs that each port allows.
    cables: list
    spellings: dict  # How the description gives a port's IDs, if not as a plain list.
    labels: dict = dataclasses.field(default_factory=dict)
    title: str = ""
    needs: list = dataclasses.field(default_factory=list)  # A network and two devices, with no repeats.

    def describe(self):
        lines = [f"title {self.title}"] if self.title else []
        lines += [f"network {network} {self.labels.get(network, '')}" for network in self.ids]
        lines += [f"cable {a} {b}" for a, b in self.cables]
        lines += [f"need {network} {a} {b}" for network, a, b in self.needs]
        for device in sorted({device_of(port) for port in self.ports}):
            lines.append(f"device {device}")
            for port, allowed in self.ports.items():
                if device_of(port) == device:
                    spelling = self.spellings.get(port) or ",".join(map(str, allowed)) or "none"
                    lines.append(f"port {port.split(':')[1]} {spelling}")
        return "\n".join(lines)


def groups_of(items, are_joined):
    groups = []
    for item in items:
        joined = [group for group in groups if any(are_joined(item, other) for other in group)]
        groups = [group for group in groups if group not in joined] + [sum(joined, [item])]
    return groups


def check_cable(picture, report, ports, a, b):
    group = picture.cables[a, b]
    strands = picture.strands(group)
    assert sorted(network for network, _, _ in strands) == sorted(ports[a] | ports[b])
    crosses = picture.crosses(group)
    assert len(crosses) == len(ports[a] ^ ports[b])

    for network, is_broken, [stroke] in strands:
        assert is_broken == (network in ports[a] ^ ports[b])
        if is_broken:
            allowing, blocking = (a, b) if network in ports[a] else (b, a)
            left, top, right, bottom = picture.sockets[blocking]
            x, y = stroke[-1]
            assert stroke[0] == picture.tags[allowing][network]
            assert top < y < bottom and 10 <= max(left - x, x - right) <= 20, "it stops just short"
            colors = [
                color
                for (cx, cy), color in zip(crosses, cross_colors(picture, group))
                if cy == y and (x < cx < left or right < cx < x)
            ]
            assert colors == [report.is_red(blocking, network)]
        else:
            assert {stroke[0], stroke[-1]} == {picture.tags[a][network], picture.tags[b][network]}
        for segment in segments(stroke):
            assert not any(overlap(bounds_of(segment), box) for box in picture.boxes)

    # In the order of their lanes, each strand keeps clear of the next for the whole cable.
    strokes = [stroke for _, _, [stroke] in strands]
    for one, other in zip(strokes, strokes[1:]):
        assert not ever_cross(one, other)
        assert all(distance(point, other) > STRAND_WIDTH for point in one)


def check_stacking(picture, ports, cables):
    """Whichever cable is painted later lies on top, wherever two cross."""
    for lower, upper in itertools.combinations(picture.cables, 2):
        below, above = (len(ports[a] | ports[b]) for a, b in (lower, upper))
        if below == above:
            assert cables.index(lower) < cables.index(upper), "in a tie, the later cable is on top"
        else:
            assert below == 0 or 0 < above < below, f"a cable with {above} strands lies on one with {below}"


def check_device(picture, ports, device):
    strands = {network: strokes for network, _, strokes in picture.strands(picture.devices[device])}
    left, top, right, bottom = bounds(picture.all(picture.devices[device], "box")[0])
    dots = [
        (picture.network_of[dot.get("fill")], (int(dot.get("cx")), int(dot.get("cy"))))
        for dot in picture.devices[device]
        if dot.tag.endswith("circle")
    ]
    assert not any(picture.all(picture.devices[device], name) for name in ("broken", "cross", "alert"))
    own_ports = [port for port in ports if device_of(port) == device]
    for network in picture.legend:
        tags = {picture.tags[port][network] for port in own_ports if network in ports[port]}
        strokes = strands.get(network, [])
        points = {point for stroke in strokes for point in stroke}
        assert all(x in (left, right) and top < y < bottom for x, y in tags)
        assert all(left <= x <= right and top < y < bottom for x, y in points)
        assert {p for p in points if p[0] in (left, right)} == (tags if len(tags) > 1 else set())

        def are_joined(one, other):
            own_dots = [dot for owner, dot in dots if owner == network]
            return any(distance(dot, one) < 0.01 and distance(dot, other) < 0.01 for dot in own_dots)

        assert len(groups_of(strokes, are_joined)) == (len(tags) > 1), "its lines are all one piece"
        for owner, dot in dots:
            assert owner == network or all(distance(dot, stroke) > STRAND_WIDTH for stroke in strokes)


def blocks(networks):
    return f"blocks {','.join(map(str, networks)) if len(networks) <= 3 else f'{len(networks)} networks'}"


def check_port(picture, report, ports, port, peer):
    group = picture.ports[port]
    blocked = sorted(ports[peer] - ports[port]) if peer else []
    red = [network for network in blocked if report.is_red(port, network)]
    gray = [network for network in blocked if network not in red]
    to_allow = ",".join(map(str, sorted(report.to_allow[port])))
    phrases = ([blocks(red)] if red else []) + ([f"allow {to_allow}"] if to_allow else [])
    warnings = [" " + "; ".join(phrases)] if phrases else []
    asides = [f"{'; also' if warnings else ''} {blocks(gray)}"] if gray else []
    assert picture.texts(group, "alert") == warnings
    assert picture.texts(group, "aside") == asides
    assert picture.texts(group, "note") == [port.split(":")[1] + "".join(warnings + asides)]

    stubs = [(network, is_broken, stroke[0]) for network, is_broken, [stroke] in picture.strands(group)]
    assert stubs == ([] if peer else [(network, False, at) for network, at in picture.tags[port].items()])
    assert not picture.crosses(group)


def check_entry(picture, report, ports, cables, network):
    def are_joined(a, b):
        return device_of(a) == device_of(b) or (a, b) in cables or (b, a) in cables

    entry = picture.legend[network]
    groups = groups_of([port for port in ports if network in ports[port]], are_joined)
    count = "1 island" if len(groups) == 1 else f"{len(groups)} islands"
    assert picture.texts(entry, "name")[1] == count
    assert picture.texts(entry, "alert") == ([count] if len(groups) > 1 else [])

    # A line is about a break if it has a cross beside it.
    island_lines, break_lines = [], []
    for note in picture.all(entry, "note"):
        is_marked = any(0 < int(note.get("y")) - y < 8 for _, y in picture.crosses(entry))
        (break_lines if is_marked else island_lines).append(note.text)

    # `describe` declares the devices in the order of their names.
    islands = sorted(sorted({device_of(port) for port in group}) for group in groups)
    listing = " ".join(f"island {n}: {', '.join(island)}" for n, island in enumerate(islands, 1))
    assert " ".join(island_lines) == {0: "no port allows it", 1: ""}.get(len(islands), listing)
    assert len(break_lines) == len(picture.crosses(entry))
    assert list(zip(break_lines, cross_colors(picture, entry))) == [
        (f"blocked at {blocking}, but allowed at {allowing}", report.is_red(blocking, network))
        for cable in cables
        for allowing, blocking in itertools.permutations(cable)
        if network in ports[allowing] - ports[blocking]
    ]


def check_columns(picture):
    """Returns the area of each legend entry, if they run down and then across, and none overlap."""
    areas = [check_figure(picture, entry) for entry in picture.legend.values()]
    corners = [trace(picture.all(entry, "rule")[0])[0][0] for entry in picture.legend.values()]
    assert corners == sorted(corners)
    assert not any(overlap(a, b) for a, b in itertools.combinations(areas, 2))
    return areas


def check_no_shared_lines(picture):
    straight = []
    for name in ("cable", "device", "port"):
        for group in picture.all(picture.root, name):
            for network, _, strokes in picture.strands(group):
                for a, b in (segment for stroke in strokes for segment in segments(stroke)):
                    left, top, right, bottom = bounds_of([a, b])
                    if left == right or top == bottom:
                        area = (left - 2, top, right + 2, bottom) if left == right else (left, top - 2, right, bottom + 2)
                        straight.append((left == right, area, (group, network)))
    for is_upright in (False, True):
        lines = sorted((line for line in straight if line[0] == is_upright), key=lambda line: line[1])
        for at, (_, area, owner) in enumerate(lines):
            for _, other_area, other in itertools.takewhile(lambda line: line[1][0] < area[2], lines[at + 1:]):
                assert owner == other or not overlap(area, other_area)


def check_report(picture, lab, report, options):
    text = "".join(f"{line}\n" for line in report.lines + [report.count])
    expected = (4 if report.lines else 0, text, "") if lab.needs else (2, "", "strands: no needs to check\n")
    assert run(lab.describe(), "--check", *options) == expected

    top_figure = picture.root.find("{*}g")
    drawn = [report.count] + report.lines if lab.needs else []
    assert picture.texts(top_figure, "report") == picture.texts(picture.root, "report") == drawn
    heights = [int(line.get("y")) for line in picture.all(top_figure, "report")]
    assert heights == sorted(heights)
    for line in picture.all(top_figure, "report"):
        assert is_red(style_of(picture, line).get("fill", "#000000")) == bool(report.lines)


def check_key(picture, report):
    key = picture.root.findall("{*}g")[-2]
    meanings = [text for text in picture.texts(key, "note") if text.startswith("blocked")]
    assert list(zip(meanings, cross_colors(picture, key))) == (
        [("blocked, and in a fix", True), ("blocked, but in no fix", False)]
        if report.has_needs
        else [("blocked at the cross", True)]
    )


def run(description, *options):
    """Returns the exit code, the output and the errors."""
    done = subprocess.run([os.environ["PROGRAM"], *options], input=description.encode(), capture_output=True)
    return done.returncode, done.stdout.decode(), done.stderr.decode()


def draw(description, *options):
    exit_code, svg, errors = run(description, *options)
    assert (exit_code, errors) == (0, ""), errors
    return Picture(svg)


def check(lab, *choices, trim=False):
    """Returns the lab's picture, if it keeps every rule. Each choice gets an --only of its own, and is
    "all", "failing" or a list of IDs."""
    options = ["--trim"] if trim else []
    for choice in choices:
        options += ["--only", choice if isinstance(choice, str) else ",".join(map(str, choice))]
    try:
        picture = draw(lab.describe(), *options)
        check_picture(picture, lab, shown_networks(lab, choices), options)
    except Exception:
        print(f"The picture of this lab is wrong, with the options {options}:\n{lab.describe()}")
        raise
    return picture


def trimmed(ports, cables, report):
    """Returns the devices, ports and cables that --trim draws. `ports` has only the shown networks."""
    devices = {device_of(port) for port in ports if ports[port]} | report.named_devices
    devices |= {device_of(port) for a, b in cables if ports[a] != ports[b] for port in (a, b)}
    cut = [cable for cable in cables if not set(map(device_of, cable)) <= devices]
    kept = [port for port in ports if device_of(port) in devices and not any(port in cable for cable in cut)]
    return devices, {port: ports[port] for port in kept}, [cable for cable in cables if cable not in cut]


def check_picture(picture, lab, ids, options):
    all_ports = {port: allowed & set(ids) for port, allowed in lab.ports.items()}
    all_devices = set(map(device_of, all_ports))
    hidden = len(lab.ids) - len(ids)
    notes = {0: [], 1: ["1 network hidden"]}.get(hidden, [f"{hidden} networks hidden"])
    assert picture.texts(picture.root, "hidden-count") == notes
    report = Report(lab, ids)
    devices, ports, cables = all_devices, all_ports, lab.cables
    if "--trim" in options:
        devices, ports, cables = trimmed(all_ports, lab.cables, report)
    assert set(picture.devices) == devices
    left_out = len(all_devices) - len(picture.boxes)
    notes = {0: [], 1: ["1 device left out"]}.get(left_out, [f"{left_out} devices left out"])
    assert picture.texts(picture.root, "left-out-count") == notes
    check_report(picture, lab, report, options)
    check_key(picture, report)
    assert list(picture.legend) == ids and len(picture.network_of) == len(ids)
    assert {port: set(tags) for port, tags in picture.tags.items()} == ports
    assert sorted(picture.cables) == sorted(cables)
    assert not any(overlap(a, b) for a, b in itertools.combinations(picture.boxes, 2))
    for a, b in cables:
        check_cable(picture, report, ports, a, b)
    check_stacking(picture, ports, cables)
    for device in picture.devices:
        check_device(picture, ports, device)
    peers = dict(cables) | {b: a for a, b in cables}
    for port in ports:
        check_port(picture, report, ports, port, peers.get(port))
    for network in ids:
        check_entry(picture, report, all_ports, lab.cables, network)
        assert picture.texts(picture.legend[network], "name")[0] == lab.labels.get(network, "")
    assert picture.texts(picture.root, "title") == [lab.title or "Virtual networks"]
    check_columns(picture)
    check_no_shared_lines(picture)
    check_lettering(picture)
    check_paint(picture)
