#!/usr/bin/env python3
"""Wherever a sheet of paper ends, nothing is covered or cut off."""
import sys

sys.dont_write_bytecode = True
from support.chromium import Chromium, appeal, link_to
from support.paper import legible, printed, squeezed


def expect_phrases(sheets, case, phrases):
    for phrase in phrases:
        assert any(squeezed(phrase) in legible(sheet) for sheet in sheets), f"{case}: can't read {phrase!r}"


with Chromium() as browser:
    [tab] = browser.new_tabs(1)
    tab.visit(link_to(appeal("Ames", judges=5, points=10)))
    expect_phrases(printed(tab), "10 points", [
        "The appeal succeeds Needs all 10",
        "Votes read yes–no, and it takes 3 of 5 to win one.",
        "The fewest changed views",
        "3 views would give Harbor Ferries the count by judge",
        "3 views would give Harbor Ferries the count by issue",
    ])
