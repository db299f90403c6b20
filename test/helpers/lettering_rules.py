"""Checks that all of a picture's lettering can be read. Sizes come from the SVG's own stylesheet and
from the font that it names, and not from the program's estimates."""
import itertools
import re
import unicodedata

from .picture_reader import between, bounds, bounds_of, ever_cross, nearby_pairs, overlap, segments, trace

# These are DejaVu Sans Mono's, as fractions of the font's size.
ADVANCE, ASCENT, DESCENT = 0.6021, 0.76, 0.24


def columns_in(text):
    return sum(2 if unicodedata.east_asian_width(c) in "WF" else 1 for c in text if not unicodedata.combining(c))


def style_of(picture, element):
    """Returns the element's attributes, and the stylesheet's rules for it, which override those."""
    style = dict(element.attrib)
    for name, rules in re.findall(r"\.(\w+) \{ (.*) \}", picture.root.find("{*}style").text):
        if name in element.get("class").split():
            style.update(rule.split(": ") for rule in rules.split("; "))
    return style


def area_of(picture, text):
    style, words = style_of(picture, text), "".join(text.itertext())
    size, y = int(style["font-size"].removesuffix("px")), int(style["y"])
    width = columns_in(words) * ADVANCE * size
    left = int(style["x"]) - width * {"start": 0, "middle": 0.5, "end": 1}[style.get("text-anchor", "start")]
    return left, y - ASCENT * size, left + width, y + (0 if words.isdigit() else DESCENT * size)


def contains(outer, inner):
    return outer[0] <= inner[0] and outer[1] <= inner[1] and inner[2] <= outer[2] and inner[3] <= outer[3]


def grown(area, margin):
    return area[0] - margin, area[1] - margin, area[2] + margin, area[3] + margin


def outline(area):
    left, top, right, bottom = area
    return [(left, top), (right, top), (right, bottom), (left, bottom), (left, top)]


def touches(segment, area):
    return contains(area, between(*segment, 0.5) * 2) or ever_cross(segment, outline(area))


def lines_in(picture, figure):
    """Yields every line that's drawn, as its kind, half its width and its points."""
    for kind in ("strand", "rule", "box", "socket"):
        for element in picture.all(figure, kind):
            reach = float(style_of(picture, element).get("stroke-width", 1)) / 2
            for stroke in trace(element) if element.get("d") else [outline(bounds(element))]:
                yield kind, reach, stroke
    for center in picture.crosses(figure):
        yield "cross", 1.25, outline(grown(center * 2, 4))


def check_figure(picture, figure):
    """Returns the area that the figure's lettering and lines take, or None if it has neither."""
    texts = [text for text in figure.findall(".//{*}text") if text.text]
    lines = [(kind, reach, part) for kind, reach, stroke in lines_in(picture, figure) for part in segments(stroke)]
    areas = [area_of(picture, text) for text in texts] + [grown(bounds_of(part), reach) for _, reach, part in lines]
    for a, b in nearby_pairs(areas):
        if b < len(texts):
            assert not overlap(areas[a], areas[b]), f"{texts[a].text!r} runs into {texts[b].text!r}"
        elif a < len(texts) and texts[a].get("class") != "tag":
            kind, reach, part = lines[b - len(texts)]
            assert not touches(part, grown(areas[a], reach)), f"a {kind} runs through {texts[a].text!r}"

    for device in picture.all(figure, "device"):
        [box], [name] = picture.all(device, "box"), picture.all(device, "name")
        assert [text for text, area in zip(texts, areas) if contains(bounds(box), area)] == [name]
    check_tags(picture, figure)
    return bounds_of([corner for area in areas for corner in outline(area)]) if areas else None


def check_tags(picture, figure):
    """A tag sits on its strand, so it has to be painted over it."""
    painted = []  # From back to front, the area of each tag and of each segment of a strand.
    elements = list(figure.iter())
    for before, element in zip(elements, elements[1:]):
        if element.get("class") == "tag":
            assert contains(bounds(before), area_of(picture, element)), f"{element.text} is outside its tag"
            painted.append((bounds(before), None))
        elif "strand" in element.get("class", "").split():
            painted += [(grown(bounds_of(part), 2), part) for stroke in trace(element) for part in segments(stroke)]
    for back, front in nearby_pairs([area for area, _ in painted]):
        (area, behind), (_, part) = painted[back], painted[front]
        assert behind or not part or not touches(part, grown(area, 2)), "a strand is painted over a tag"


def check_lettering(picture):
    parts = [area_of(picture, title) for title in picture.root.findall("{*}text")]
    for figure in picture.root.findall("{*}g"):
        shift = [int(n) for n in re.fullmatch(r"translate\((\d+) (\d+)\)", figure.get("transform")).groups()]
        if area := check_figure(picture, figure):
            parts.append([edge + by for edge, by in zip(area, shift * 2)])

    page = [int(n) for n in picture.root.get("viewBox").split()]
    assert all(contains(page, part) for part in parts), "the title or a figure runs off the page"
    assert not any(overlap(a, b) for a, b in itertools.combinations(parts, 2)), "two figures overlap"
