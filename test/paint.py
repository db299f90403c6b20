"""Checks that what's in the right place can also be seen, and looks as README.md says."""
from lettering import style_of
from picture import between, segments, trace


def is_red(color):
    red, green, blue = bytes.fromhex(color.removeprefix("#"))
    return red > 4 * max(green, blue)


def encloses(outline, point):
    x, y = point
    edges = [(a, b) for a, b in segments(outline) if (a[1] > y) != (b[1] > y)]
    return sum(x < between(a, b, (y - a[1]) / (b[1] - a[1]))[0] for a, b in edges) % 2 == 1


def check_paint(picture):
    for kind, backdrop in [("cable", "sheath"), ("device", "box"), ("port", "socket")]:
        for group in picture.all(picture.root, kind):
            # A stub comes out from under its socket, and the title isn't painted.
            painted = [part for part in group if not part.tag.endswith("title") and "stub" not in part.get("class", "")]
            assert painted[0].get("class") == backdrop, f"a {backdrop} is painted over what it holds"

    for strand in picture.all(picture.root, "strand"):
        assert ("stroke-dasharray" in style_of(picture, strand)) == ("broken" in strand.get("class"))
    for cross in picture.all(picture.root, "cross"):
        assert is_red(style_of(picture, cross)["stroke"])

    for cable in picture.cables.values():
        [outline] = trace(picture.all(cable, "sheath")[0])
        for _, _, [stroke] in picture.strands(cable):
            assert all(encloses(outline, point) for point in stroke[1:-1]), "a strand leaves its sheath"
