#!/usr/bin/env python3
"""Draws random labs with the built program, $PROGRAM, and reads each SVG as a person would: by
following its lines. What the lines show has to be what the lab's description says."""
import itertools
import math
import os
import random
import re
import subprocess
import xml.etree.ElementTree as ElementTree

STRAND_WIDTH = 4


def random_lab(rng):
    """Returns the network IDs, the IDs that each port allows, and the cables."""
    ids = rng.sample(range(1, rng.choice([30, 5000])), rng.randint(1, 14))
    devices = [f"d{n}" + "-long" * rng.choice([0, 0, 4]) for n in range(rng.randint(1, 9))]
    density = rng.choice([0.2, 0.5, 0.9])
    ports, cables = {}, []

    def some_networks():
        return {network for network in ids if rng.random() < density}

    def add_port(allowed):
        name = f"{rng.choice(devices)}:p{len(ports)}"
        ports[name] = allowed
        return name

    for _ in range(rng.randint(0, 14)):
        allowed = some_networks()
        cables.append((add_port(allowed), add_port(rng.choice([allowed, some_networks()]))))
    for _ in range(rng.randint(0, 4)):
        add_port(some_networks())
    return ids, ports, cables


def device_of(port):
    return port.split(":")[0]


def describe(ids, ports, cables):
    lines = [f"network {network}" for network in ids] + [f"cable {a} {b}" for a, b in cables]
    for device in sorted({device_of(port) for port in ports}):
        lines.append(f"device {device}")
        for port, allowed in ports.items():
            if device_of(port) == device:
                lines.append(f"port {port.split(':')[1]} {','.join(map(str, allowed)) or 'none'}")
    return "\n".join(lines)


def trace(element):
    """Returns a path's strokes, each as a list of points."""
    strokes = []
    for command, text in re.findall(r"([A-Z])([^A-Z]*)", element.get("d")):
        n = [int(word) for word in text.split()]
        if command == "M":
            strokes.append([tuple(n)])
            continue
        x, y = strokes[-1][-1]
        if command in "HV":
            strokes[-1].append((n[0], y) if command == "H" else (x, n[0]))
        elif command == "A":  # A quarter of a circle, clockwise if n[4] is set.
            dx, dy, turn = n[5] - x, n[6] - y, 1 if n[4] else -1
            assert abs(dx) == abs(dy) == n[0]
            cx, cy = x + (dx - turn * dy) / 2, y + (dy + turn * dx) / 2
            angles = [math.atan2(y - cy, x - cx) + turn * math.pi * i / 16 for i in range(1, 8)]
            strokes[-1] += [(cx + n[0] * math.cos(a), cy + n[0] * math.sin(a)) for a in angles]
            strokes[-1].append((n[5], n[6]))
        else:
            assert command in "QC"
            for step in range(1, 9):
                points = [(x, y)] + list(zip(n[::2], n[1::2]))
                while len(points) > 1:
                    points = [between(a, b, step / 8) for a, b in zip(points, points[1:])]
                strokes[-1].append(points[0])
    return strokes


def between(a, b, t):
    return a[0] + (b[0] - a[0]) * t, a[1] + (b[1] - a[1]) * t


def segments(stroke):
    return [(a, b) for a, b in zip(stroke, stroke[1:]) if a != b]


def distance(point, stroke):
    def to_segment(a, b):
        along = (point[0] - a[0]) * (b[0] - a[0]) + (point[1] - a[1]) * (b[1] - a[1])
        return math.dist(point, between(a, b, min(1, max(0, along / math.dist(a, b) ** 2))))

    return min(to_segment(a, b) for a, b in segments(stroke))


def ever_cross(one, other):
    def straddles(a, b, c, d):
        turns = [(b[0] - a[0]) * (p[1] - a[1]) - (b[1] - a[1]) * (p[0] - a[0]) for p in (c, d)]
        return turns[0] * turns[1] < 0

    return any(straddles(*s, *t) and straddles(*t, *s) for s in segments(one) for t in segments(other))


def bounds(rect):
    x, y, width, height = (int(rect.get(key)) for key in ("x", "y", "width", "height"))
    return x, y, x + width, y + height


def bounds_of(points):
    xs, ys = zip(*points)
    return min(xs), min(ys), max(xs), max(ys)


def overlap(a, b):
    return a[0] < b[2] and b[0] < a[2] and a[1] < b[3] and b[1] < a[3]


def count_groups(items, are_joined):
    groups = []
    for item in items:
        joined = [group for group in groups if any(are_joined(item, other) for other in group)]
        groups = [group for group in groups if group not in joined] + [sum(joined, [item])]
    return len(groups)


class Picture:
    def __init__(self, svg):
        self.root = ElementTree.fromstring(svg)
        self.network_of, self.legend = {}, {}
        for entry in self.all(self.root, "entry"):
            network = int(self.all(entry, "tag")[0].text)
            self.network_of[self.all(entry, "strand")[0].get("stroke")] = network
            self.legend[network] = self.all(entry, "name")[1].text

        # For each port, where its socket is, and the center of each network's tag.
        self.sockets, self.tags = {}, {}
        for port in self.all(self.root, "port"):
            name = port[0].text
            self.sockets[name] = bounds(self.all(port, "socket")[0])
            self.tags[name] = {}
            for rect, text in zip(port, port[1:]):
                if text.get("class") == "tag":
                    assert self.network_of[rect.get("fill")] == int(text.text)
                    self.tags[name][int(text.text)] = between(bounds(rect)[:2], bounds(rect)[2:], 0.5)

        self.devices = {self.all(g, "name")[0].text: g for g in self.all(self.root, "device")}
        self.boxes = [bounds(box) for box in self.all(self.root, "box")]
        self.cables = {tuple(g[0].text.split(" to ")): g for g in self.all(self.root, "cable")}

    def all(self, parent, name):
        return [element for element in parent.iter() if name in element.get("class", "").split()]

    def strands(self, group):
        """Returns each strand's network, whether it's drawn as broken, and its strokes."""
        return [
            (self.network_of[path.get("stroke")], "broken" in path.get("class"), trace(path))
            for path in self.all(group, "strand")
        ]


def check_cable(picture, ports, a, b):
    group = picture.cables[a, b]
    strands = picture.strands(group)
    assert sorted(network for network, _, _ in strands) == sorted(ports[a] | ports[b])
    corners = [re.match(r"M(\d+) (\d+)", path.get("d")).groups() for path in picture.all(group, "cross")]
    crosses = [(int(x) + 4, int(y) + 4) for x, y in corners]
    assert len(crosses) == len(ports[a] ^ ports[b])

    for network, is_broken, [stroke] in strands:
        assert is_broken == (network in ports[a] ^ ports[b])
        if is_broken:
            allowing, blocking = (a, b) if network in ports[a] else (b, a)
            left, top, right, bottom = picture.sockets[blocking]
            x, y = stroke[-1]
            assert stroke[0] == picture.tags[allowing][network]
            assert top < y < bottom and 10 <= max(left - x, x - right) <= 20, "it stops just short"
            assert any(cy == y and (x < cx < left or right < cx < x) for cx, cy in crosses)
        else:
            assert {stroke[0], stroke[-1]} == {picture.tags[a][network], picture.tags[b][network]}
        for segment in segments(stroke):
            assert not any(overlap(bounds_of(segment), box) for box in picture.boxes)

    # In the order of their lanes, each strand keeps clear of the next for the whole cable.
    strokes = [stroke for _, _, [stroke] in strands]
    for one, other in zip(strokes, strokes[1:]):
        assert not ever_cross(one, other)
        assert all(distance(point, other) > STRAND_WIDTH for point in one)


def check_device(picture, ports, device):
    strands = {network: strokes for network, _, strokes in picture.strands(picture.devices[device])}
    left, top, right, bottom = bounds(picture.all(picture.devices[device], "box")[0])
    dots = [
        (picture.network_of[dot.get("fill")], (int(dot.get("cx")), int(dot.get("cy"))))
        for dot in picture.devices[device]
        if dot.tag.endswith("circle")
    ]
    own_ports = [port for port in ports if device_of(port) == device]
    for network in picture.legend:
        tags = {picture.tags[port][network] for port in own_ports if network in ports[port]}
        strokes = strands.get(network, [])
        points = {point for stroke in strokes for point in stroke}
        assert all(x in (left, right) and top < y < bottom for x, y in tags)
        assert all(left <= x <= right and top < y < bottom for x, y in points)
        assert {p for p in points if p[0] in (left, right)} == (tags if len(tags) > 1 else set())

        def are_joined(one, other):
            own_dots = [dot for owner, dot in dots if owner == network]
            return any(distance(dot, one) < 0.01 and distance(dot, other) < 0.01 for dot in own_dots)

        assert count_groups(strokes, are_joined) == (len(tags) > 1), "its lines are all one piece"
        for owner, dot in dots:
            assert owner == network or all(distance(dot, stroke) > STRAND_WIDTH for stroke in strokes)


def check_no_shared_lines(picture):
    straight = []
    for name in ("cable", "device", "port"):
        for group in picture.all(picture.root, name):
            for network, _, strokes in picture.strands(group):
                for a, b in (segment for stroke in strokes for segment in segments(stroke)):
                    left, top, right, bottom = bounds_of([a, b])
                    if left == right or top == bottom:
                        area = (left - 2, top, right + 2, bottom) if left == right else (left, top - 2, right, bottom + 2)
                        straight.append((left == right, area, (group, network)))
    for is_upright in (False, True):
        lines = sorted((line for line in straight if line[0] == is_upright), key=lambda line: line[1])
        for at, (_, area, owner) in enumerate(lines):
            for _, other_area, other in itertools.takewhile(lambda line: line[1][0] < area[2], lines[at + 1:]):
                assert owner == other or not overlap(area, other_area)


def check(ids, ports, cables):
    source = describe(ids, ports, cables).encode()
    picture = Picture(subprocess.check_output([os.environ["PROGRAM"]], input=source))
    assert list(picture.legend) == ids and len(picture.network_of) == len(ids)
    assert {port: set(tags) for port, tags in picture.tags.items()} == ports
    assert sorted(picture.cables) == sorted(cables)
    assert not any(overlap(a, b) for a, b in itertools.combinations(picture.boxes, 2))
    for a, b in cables:
        check_cable(picture, ports, a, b)
    for device in picture.devices:
        check_device(picture, ports, device)
    check_no_shared_lines(picture)

    for network in ids:
        def are_joined(a, b):
            return device_of(a) == device_of(b) or (a, b) in cables or (b, a) in cables

        count = count_groups([port for port in ports if network in ports[port]], are_joined)
        assert picture.legend[network] == ("1 island" if count == 1 else f"{count} islands")


for seed in range(int(os.environ.get("LAB_COUNT", 150))):
    lab = random_lab(random.Random(seed))
    try:
        check(*lab)
    except Exception:
        print(f"The picture of this lab is wrong (seed {seed}):\n{describe(*lab)}")
        raise
