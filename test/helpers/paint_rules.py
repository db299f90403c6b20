"""Checks that what's in the right place can also be seen, and looks as README.md says."""
from .lettering_rules import style_of
from .picture_reader import between, segments, trace


def is_red(color):
    red, green, blue = bytes.fromhex(color.removeprefix("#"))
    return red > 4 * max(green, blue)


def is_gray(color):
    red, green, blue = bytes.fromhex(color.removeprefix("#"))
    return 64 < red == green == blue < 160


def cross_colors(picture, group):
    """Says for each of the group's crosses whether it's red. Any other has to be gray."""
    colors = [style_of(picture, cross)["stroke"] for cross in picture.all(group, "cross")]
    assert all(is_red(color) or is_gray(color) for color in colors)
    return [is_red(color) for color in colors]


def encloses(outline, point):
    x, y = point
    edges = [(a, b) for a, b in segments(outline) if (a[1] > y) != (b[1] > y)]
    return sum(x < between(a, b, (y - a[1]) / (b[1] - a[1]))[0] for a, b in edges) % 2 == 1


def check_paint(picture):
    for kind, backdrop in [("cable", "sheath"), ("device", "box"), ("port", "socket")]:
        for group in picture.all(picture.root, kind):
            # A stub comes out from under its socket, and the title isn't painted.
            painted = [part for part in group if not part.tag.endswith("title") and "stub" not in part.get("class", "")]
            assert painted[0].get("class") == backdrop, f"a {backdrop} is painted over what it holds"

    for strand in picture.all(picture.root, "strand"):
        assert ("stroke-dasharray" in style_of(picture, strand)) == ("broken" in strand.get("class"))
    if not picture.all(picture.root, "report"):
        assert all(cross_colors(picture, picture.root)), "a lab without needs keeps every break red"
    assert all(is_red(style_of(picture, text)["fill"]) for text in picture.all(picture.root, "alert"))
    assert all(is_gray(style_of(picture, text)["fill"]) for text in picture.all(picture.root, "aside"))

    for cable in picture.cables.values():
        [outline] = trace(picture.all(cable, "sheath")[0])
        for _, _, [stroke] in picture.strands(cable):
            assert all(encloses(outline, point) for point in stroke[1:-1]), "a strand leaves its sheath"
