"""Checks a lab against every rule. What the program shows has to be what the lab's description says."""
from .diagram_rules import check_diagram
from .legend_rules import check_legend
from .lettering_rules import check_lettering
from .model import Expected
from .page_rules import check_page
from .paint_rules import check_paint
from .program import draw, options_for, run


def check(lab, *choices, trim=False):
    """Returns the lab's picture, if it and the report keep every rule. `options_for` says what a choice is."""
    options, expected = options_for(choices, trim), Expected(lab, choices, trim)
    try:
        assert run(lab.describe(), "--check", *options) == expected.report.answer_to_check()
        picture = draw(lab.describe(), *options)
        check_page(picture, expected)
        check_diagram(picture, expected)
        check_legend(picture, expected)
        check_lettering(picture)
        check_paint(picture)
    except Exception:
        print(f"The picture or the report of this lab is wrong, with the options {options}:\n{lab.describe()}")
        raise
    return picture
