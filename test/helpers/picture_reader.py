"""Reads an SVG from strands as a person would: by following its lines."""
import collections
import itertools
import math
import re
import xml.etree.ElementTree as ElementTree


def trace(element):
    """Returns a path's strokes, each as a list of points."""
    strokes = []
    for command, text in re.findall(r"([A-Za-z])([^A-Za-z]*)", element.get("d")):
        n = [int(word) for word in text.split()]
        if command == "M":
            strokes.append([tuple(n)])
            continue
        x, y = strokes[-1][-1]
        if command in "HV":
            strokes[-1].append((n[0], y) if command == "H" else (x, n[0]))
        elif command in "hv":
            strokes[-1].append((x + n[0], y) if command == "h" else (x, y + n[0]))
        elif command in "LZ":
            strokes[-1].append(tuple(n) if command == "L" else strokes[-1][0])
        elif command == "A":  # A quarter of a circle, clockwise if n[4] is set.
            dx, dy, turn = n[5] - x, n[6] - y, 1 if n[4] else -1
            assert abs(dx) == abs(dy) == n[0]
            cx, cy = x + (dx - turn * dy) / 2, y + (dy + turn * dx) / 2
            angles = [math.atan2(y - cy, x - cx) + turn * math.pi * i / 16 for i in range(1, 8)]
            strokes[-1] += [(cx + n[0] * math.cos(a), cy + n[0] * math.sin(a)) for a in angles]
            strokes[-1].append((n[5], n[6]))
        else:
            assert command in "QC"
            for step in range(1, 9):
                points = [(x, y)] + list(zip(n[::2], n[1::2]))
                while len(points) > 1:
                    points = [between(a, b, step / 8) for a, b in zip(points, points[1:])]
                strokes[-1].append(points[0])
    return strokes


def between(a, b, t):
    return a[0] + (b[0] - a[0]) * t, a[1] + (b[1] - a[1]) * t


def segments(stroke):
    return [(a, b) for a, b in zip(stroke, stroke[1:]) if a != b]


def distance(point, stroke):
    def to_segment(a, b):
        along = (point[0] - a[0]) * (b[0] - a[0]) + (point[1] - a[1]) * (b[1] - a[1])
        return math.dist(point, between(a, b, min(1, max(0, along / math.dist(a, b) ** 2))))

    return min(to_segment(a, b) for a, b in segments(stroke))


def ever_cross(one, other):
    def straddles(a, b, c, d):
        turns = [(b[0] - a[0]) * (p[1] - a[1]) - (b[1] - a[1]) * (p[0] - a[0]) for p in (c, d)]
        return turns[0] * turns[1] < 0

    return any(straddles(*s, *t) and straddles(*t, *s) for s in segments(one) for t in segments(other))


def bounds(rect):
    x, y, width, height = (int(rect.get(key)) for key in ("x", "y", "width", "height"))
    return x, y, x + width, y + height


def bounds_of(points):
    xs, ys = zip(*points)
    return min(xs), min(ys), max(xs), max(ys)


def overlap(a, b):
    return a[0] < b[2] and b[0] < a[2] and a[1] < b[3] and b[1] < a[3]


def nearby_pairs(areas):
    """Returns pairs of indexes, among which is every pair of areas that touch."""
    cells = collections.defaultdict(list)
    for index, area in enumerate(areas):
        left, top, right, bottom = (int(edge // 32) for edge in area)
        for cell in itertools.product(range(left, right + 1), range(top, bottom + 1)):
            cells[cell].append(index)
    return {pair for indexes in cells.values() for pair in itertools.combinations(indexes, 2)}


class Picture:
    def __init__(self, svg):
        self.root = ElementTree.fromstring(svg)
        self.network_of, self.legend = {}, {}
        for entry in self.all(self.root, "entry"):
            network = int(self.all(entry, "tag")[0].text)
            self.network_of[self.all(entry, "strand")[0].get("stroke")] = network
            self.legend[network] = entry

        # For each port, where its socket is, and the center of each network's tag.
        self.ports = {g[0].text: g for g in self.all(self.root, "port")}
        self.sockets, self.tags = {}, {}
        for name, port in self.ports.items():
            self.sockets[name] = bounds(self.all(port, "socket")[0])
            self.tags[name] = {}
            for rect, text in zip(port, port[1:]):
                if text.get("class") == "tag":
                    assert self.network_of[rect.get("fill")] == int(text.text)
                    self.tags[name][int(text.text)] = between(bounds(rect)[:2], bounds(rect)[2:], 0.5)

        self.devices = {self.all(g, "name")[0].text: g for g in self.all(self.root, "device")}
        self.boxes = [bounds(box) for box in self.all(self.root, "box")]
        self.cables = {tuple(g[0].text.split(" to ")): g for g in self.all(self.root, "cable")}

    def all(self, parent, name):
        return [element for element in parent.iter() if name in element.get("class", "").split()]

    def texts(self, group, name):
        return ["".join(text.itertext()) for text in self.all(group, name)]

    def crosses(self, group):
        """Returns the center of each cross."""
        corners = [re.match(r"M(\d+) (\d+)", path.get("d")).groups() for path in self.all(group, "cross")]
        return [(int(x) + 4, int(y) + 4) for x, y in corners]

    def strands(self, group):
        """Returns each strand's network, whether it's drawn as broken, and its strokes."""
        return [
            (self.network_of[path.get("stroke")], "broken" in path.get("class"), trace(path))
            for path in self.all(group, "strand")
        ]

    def count_crossings(self, groups):
        strands = [strokes for group in groups for _, _, strokes in self.strands(group)]
        pieces = [
            (index, segment)
            for index, strokes in enumerate(strands)
            for stroke in strokes
            # Each strand is nudged by its own amount, or a crossing at the end of a segment would be missed.
            for segment in segments([(x + index * 1e-5, y + index * math.pi * 1e-6) for x, y in stroke])
        ]
        return sum(
            pieces[a][0] != pieces[b][0] and ever_cross(pieces[a][1], pieces[b][1])
            for a, b in nearby_pairs([bounds_of(segment) for _, segment in pieces])
        )
