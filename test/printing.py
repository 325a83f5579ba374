#!/usr/bin/env python3
"""Wherever a sheet of paper ends, nothing is covered or cut off."""
import collections
import random
import re
import sys

sys.dont_write_bytecode = True
from support.chromium import Chromium, appeal, link_to
from support.paper import legible, printed, squeezed

UNDER_THE_TABLE = ["Votes read yes–no, and it takes 3 of 5 to win one.", "The fewest changed views"]

# Only a row of the table has a vote such as 3–2.
ROW_FIGURES = re.compile(r"\d–\d")


def print_whole(tab, case, phrases=()):
    """Checks that all of the page's words can be read on paper, and returns the sheets."""
    tab.call("Emulation.setEmulatedMedia", media="print")
    words = tab.evaluate("document.querySelector('main').innerText")
    names = squeezed("".join(tab.texts(".judge-name")))
    tab.call("Emulation.setEmulatedMedia", media="")

    sheets = printed(tab)
    for number, sheet in enumerate(sheets, 1):
        spoiled = "".join(letter.text for letter in sheet if not letter.is_legible)
        assert not spoiled, f"{case}: sheet {number} covers or cuts off {spoiled!r}"

    texts = [legible(sheet) for sheet in sheets]
    missing = collections.Counter(squeezed(words)) - collections.Counter("".join(texts))
    assert not missing, f"{case}: {missing} aren't printed"
    for phrase in phrases:
        assert any(squeezed(phrase) in text for text in texts), f"{case}: can't read {phrase!r}"
    for number, text in enumerate(texts, 1):
        assert names in text or not ROW_FIGURES.search(text), f"{case}: sheet {number} has no judges' names"
    return sheets


def drawn_appeal(seed):
    """An appeal of any shape, whose facts push the sheets' ends to a different place each time."""
    rng = random.Random(seed)
    drawn = appeal("Ames", judges=rng.choice([1, 3, 5, 7, 9]), points=rng.choice([2, 6, 12, 30, 99]))
    drawn["facts"] = "A fence moved.\n" * (seed * 7 % 50)
    drawn["outline"]["rule"] = rng.choice(["all", "any", {"at_least": len(drawn["outline"]["parts"]) // 2}])
    for part in drawn["outline"]["parts"]:
        part["title"] += " on the record below" * rng.choice([0, 0, 0, 1, 5])
    for judge in drawn["bench"]:
        judge["name"] += rng.choice(["", "", " Featherstonehaugh", " of the Northern Circuit" * 3])
    drawn["views"] = [[cell, rng.choice(["yes", "yes", "no"])] for cell, _ in drawn["views"] if rng.random() < 0.9]
    drawn["settled"] = [cell for cell, _ in drawn["views"] if rng.random() < 0.1]
    return drawn


with Chromium() as browser:
    [tab] = browser.new_tabs(1)
    tab.visit("/")
    tab.click("[role=tab]:nth-child(2)")
    tab.click("[role=treeitem][aria-level='2'][aria-posinset='3']")
    for _ in range(2):
        tab.click("form button.primary")
    tab.click("[role=tab]:nth-child(1)")
    assert tab.texts(".issue-number")[-3:] == ["3.3", "3.4", "3.5"]
    print_whole(tab, "Okafor", UNDER_THE_TABLE + tab.texts(".suggestion :is(h3, li, small)"))

    for points in range(1, 41):
        tab.visit(link_to(appeal("Ames", judges=5, points=points)))
        print_whole(tab, f"{points} points", UNDER_THE_TABLE + [
            "The appeal succeeds Needs",
            "3 views would give Harbor Ferries the count by judge",
            "3 views would give Harbor Ferries the count by issue",
        ])

    title_sizes = set()
    for points in [3, 14, 20, 26, 50, 99]:
        tab.visit(link_to(appeal("Ames", points=points)))
        sheets = print_whole(tab, f"{points} pillars", ["Judge by judge Ames wins", "Issue by issue Ames wins"])
        title_sizes.add(sheets[0][0].size)
    assert len(title_sizes) == 1, f"the printout shrinks: {title_sizes}"

    # 20 ends a sheet within the verdict, and 299 has opinions that are longer than a sheet.
    for seed in [*range(12), 20, 299]:
        tab.visit(link_to(drawn_appeal(seed)))
        print_whole(tab, f"seed {seed}", tab.texts(".winner, .suggestion h3"))
