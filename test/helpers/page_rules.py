"""Checks the rest of the page: the title, the report, the counts of what isn't shown, and the key."""
from .lettering_rules import style_of
from .paint_rules import cross_colors, is_red


def check_page(picture, expected):
    lab = expected.lab
    assert picture.texts(picture.root, "title") == [lab.title or "Virtual networks"]
    check_report(picture, expected.report)
    check_count(picture, "hidden-count", len(lab.ids) - len(expected.ids), "network", "hidden")
    check_count(picture, "left-out-count", len(lab.devices()) - len(picture.boxes), "device", "left out")
    check_key(picture, expected.report)


def check_report(picture, report):
    top_figure = picture.root.find("{*}g")
    drawn = [report.count] + report.lines if report.has_needs else []
    assert picture.texts(top_figure, "report") == picture.texts(picture.root, "report") == drawn
    heights = [int(line.get("y")) for line in picture.all(top_figure, "report")]
    assert heights == sorted(heights)
    for line in picture.all(top_figure, "report"):
        assert is_red(style_of(picture, line).get("fill", "#000000")) == bool(report.lines)


def check_count(picture, name, count, noun, fate):
    notes = {0: [], 1: [f"1 {noun} {fate}"]}.get(count, [f"{count} {noun}s {fate}"])
    assert picture.texts(picture.root, name) == notes


def check_key(picture, report):
    key = picture.root.findall("{*}g")[-2]
    meanings = [text for text in picture.texts(key, "note") if text.startswith("blocked")]
    assert list(zip(meanings, cross_colors(picture, key))) == (
        [("blocked, and in a fix", True), ("blocked, but in no fix", False)]
        if report.has_needs
        else [("blocked at the cross", True)]
    )
