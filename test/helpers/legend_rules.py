"""Checks the legend, which is about the whole lab even if the diagram is trimmed."""
import itertools

from .lab import device_of
from .lettering_rules import check_figure
from .model import groups_of
from .paint_rules import cross_colors
from .picture_reader import overlap, trace


def check_legend(picture, expected):
    lab = expected.lab
    assert list(picture.legend) == expected.ids and len(picture.network_of) == len(expected.ids)
    for network in expected.ids:
        check_entry(picture, expected.report, lab.ports, lab.cables, network)
        assert picture.texts(picture.legend[network], "name")[0] == lab.labels.get(network, "")
    check_columns(picture)


def check_entry(picture, report, ports, cables, network):
    def are_joined(a, b):
        return device_of(a) == device_of(b) or (a, b) in cables or (b, a) in cables

    entry = picture.legend[network]
    groups = groups_of([port for port in ports if network in ports[port]], are_joined)
    count = "1 island" if len(groups) == 1 else f"{len(groups)} islands"
    assert picture.texts(entry, "name")[1] == count
    assert picture.texts(entry, "alert") == ([count] if len(groups) > 1 else [])

    # A line is about a break if it has a cross beside it.
    island_lines, break_lines = [], []
    for note in picture.all(entry, "note"):
        is_marked = any(0 < int(note.get("y")) - y < 8 for _, y in picture.crosses(entry))
        (break_lines if is_marked else island_lines).append(note.text)

    # `describe` declares the devices in the order of their names.
    islands = sorted(sorted({device_of(port) for port in group}) for group in groups)
    listing = " ".join(f"island {n}: {', '.join(island)}" for n, island in enumerate(islands, 1))
    assert " ".join(island_lines) == {0: "no port allows it", 1: ""}.get(len(islands), listing)
    assert len(break_lines) == len(picture.crosses(entry))
    assert list(zip(break_lines, cross_colors(picture, entry))) == [
        (f"blocked at {blocking}, but allowed at {allowing}", report.is_red(blocking, network))
        for cable in cables
        for allowing, blocking in itertools.permutations(cable)
        if network in ports[allowing] - ports[blocking]
    ]


def check_columns(picture):
    """Returns the area of each legend entry, if they run down and then across, and none overlap."""
    areas = [check_figure(picture, entry) for entry in picture.legend.values()]
    corners = [trace(picture.all(entry, "rule")[0])[0][0] for entry in picture.legend.values()]
    assert corners == sorted(corners)
    assert not any(overlap(a, b) for a, b in itertools.combinations(areas, 2))
    return areas
