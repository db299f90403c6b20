"""Checks the devices, the cables and the ports, by following their lines."""
import itertools

from .lab import device_of
from .model import groups_of
from .paint_rules import cross_colors
from .picture_reader import bounds, bounds_of, distance, ever_cross, overlap, segments

STRAND_WIDTH = 4


def check_diagram(picture, expected):
    report, ports, cables = expected.report, expected.ports, expected.cables
    assert set(picture.devices) == expected.devices
    assert {port: set(tags) for port, tags in picture.tags.items()} == ports
    assert sorted(picture.cables) == sorted(cables)
    assert not any(overlap(a, b) for a, b in itertools.combinations(picture.boxes, 2))
    for a, b in cables:
        check_cable(picture, report, ports, a, b)
    check_stacking(picture, ports, cables)
    for device in picture.devices:
        check_device(picture, ports, device)
    peers = dict(cables) | {b: a for a, b in cables}
    for port in ports:
        check_port(picture, report, ports, port, peers.get(port))
    check_no_shared_lines(picture)


def check_cable(picture, report, ports, a, b):
    group = picture.cables[a, b]
    strands = picture.strands(group)
    assert sorted(network for network, _, _ in strands) == sorted(ports[a] | ports[b])
    crosses = picture.crosses(group)
    assert len(crosses) == len(ports[a] ^ ports[b])

    for network, is_broken, [stroke] in strands:
        assert is_broken == (network in ports[a] ^ ports[b])
        if is_broken:
            allowing, blocking = (a, b) if network in ports[a] else (b, a)
            left, top, right, bottom = picture.sockets[blocking]
            x, y = stroke[-1]
            assert stroke[0] == picture.tags[allowing][network]
            assert top < y < bottom and 10 <= max(left - x, x - right) <= 20, "it stops just short"
            colors = [
                color
                for (cx, cy), color in zip(crosses, cross_colors(picture, group))
                if cy == y and (x < cx < left or right < cx < x)
            ]
            assert colors == [report.is_red(blocking, network)]
        else:
            assert {stroke[0], stroke[-1]} == {picture.tags[a][network], picture.tags[b][network]}
        for segment in segments(stroke):
            assert not any(overlap(bounds_of(segment), box) for box in picture.boxes)

    # In the order of their lanes, each strand keeps clear of the next for the whole cable.
    strokes = [stroke for _, _, [stroke] in strands]
    for one, other in zip(strokes, strokes[1:]):
        assert not ever_cross(one, other)
        assert all(distance(point, other) > STRAND_WIDTH for point in one)


def check_stacking(picture, ports, cables):
    """Whichever cable is painted later lies on top, wherever two cross."""
    for lower, upper in itertools.combinations(picture.cables, 2):
        below, above = (len(ports[a] | ports[b]) for a, b in (lower, upper))
        if below == above:
            assert cables.index(lower) < cables.index(upper), "in a tie, the later cable is on top"
        else:
            assert below == 0 or 0 < above < below, f"a cable with {above} strands lies on one with {below}"


def check_device(picture, ports, device):
    strands = {network: strokes for network, _, strokes in picture.strands(picture.devices[device])}
    left, top, right, bottom = bounds(picture.all(picture.devices[device], "box")[0])
    dots = [
        (picture.network_of[dot.get("fill")], (int(dot.get("cx")), int(dot.get("cy"))))
        for dot in picture.devices[device]
        if dot.tag.endswith("circle")
    ]
    assert not any(picture.all(picture.devices[device], name) for name in ("broken", "cross", "alert"))
    own_ports = [port for port in ports if device_of(port) == device]
    for network in picture.legend:
        tags = {picture.tags[port][network] for port in own_ports if network in ports[port]}
        strokes = strands.get(network, [])
        points = {point for stroke in strokes for point in stroke}
        assert all(x in (left, right) and top < y < bottom for x, y in tags)
        assert all(left <= x <= right and top < y < bottom for x, y in points)
        assert {p for p in points if p[0] in (left, right)} == (tags if len(tags) > 1 else set())

        def are_joined(one, other):
            own_dots = [dot for owner, dot in dots if owner == network]
            return any(distance(dot, one) < 0.01 and distance(dot, other) < 0.01 for dot in own_dots)

        assert len(groups_of(strokes, are_joined)) == (len(tags) > 1), "its lines are all one piece"
        for owner, dot in dots:
            assert owner == network or all(distance(dot, stroke) > STRAND_WIDTH for stroke in strokes)


def blocks(networks):
    return f"blocks {','.join(map(str, networks)) if len(networks) <= 3 else f'{len(networks)} networks'}"


def check_port(picture, report, ports, port, peer):
    group = picture.ports[port]
    blocked = sorted(ports[peer] - ports[port]) if peer else []
    red = [network for network in blocked if report.is_red(port, network)]
    gray = [network for network in blocked if network not in red]
    to_allow = ",".join(map(str, sorted(report.to_allow[port])))
    phrases = ([blocks(red)] if red else []) + ([f"allow {to_allow}"] if to_allow else [])
    warnings = [" " + "; ".join(phrases)] if phrases else []
    asides = [f"{'; also' if warnings else ''} {blocks(gray)}"] if gray else []
    assert picture.texts(group, "alert") == warnings
    assert picture.texts(group, "aside") == asides
    assert picture.texts(group, "note") == [port.split(":")[1] + "".join(warnings + asides)]

    stubs = [(network, is_broken, stroke[0]) for network, is_broken, [stroke] in picture.strands(group)]
    assert stubs == ([] if peer else [(network, False, at) for network, at in picture.tags[port].items()])
    assert not picture.crosses(group)


def check_no_shared_lines(picture):
    straight = []
    for name in ("cable", "device", "port"):
        for group in picture.all(picture.root, name):
            for network, _, strokes in picture.strands(group):
                for a, b in (segment for stroke in strokes for segment in segments(stroke)):
                    left, top, right, bottom = bounds_of([a, b])
                    if left == right or top == bottom:
                        area = (left - 2, top, right + 2, bottom) if left == right else (left, top - 2, right, bottom + 2)
                        straight.append((left == right, area, (group, network)))
    for is_upright in (False, True):
        lines = sorted((line for line in straight if line[0] == is_upright), key=lambda line: line[1])
        for at, (_, area, owner) in enumerate(lines):
            for _, other_area, other in itertools.takewhile(lambda line: line[1][0] < area[2], lines[at + 1:]):
                assert owner == other or not overlap(area, other_area)
