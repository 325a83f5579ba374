#!/usr/bin/env python3
"""Links that are opened at the same moment are all kept, and each tab shows its own."""
import sys

sys.dont_write_bytecode = True
from support.chromium import Chromium, appeal, link_to

EXAMPLES = ["Okafor v. Harbor Ferries", "Marsh v. Lindqvist", "Vance v. City of Alder"]
APPELLANTS = ["Ames", "Boyd", "Cole", "Dahl"]
ADDED = [f"{name} v. Harbor Ferries" for name in APPELLANTS]


def listed_after(tab, address):
    tab.visit(address)
    tab.click("[aria-label=Appeals]")
    tab.wait_for("document.querySelector('[role=menuitemradio]')")
    return tab.texts("[role=menuitemradio] i")


with Chromium() as browser:
    for attempt in range(20):
        tabs = browser.new_tabs(4)
        for visit in [tab.start_visit(link_to(appeal(name))) for tab, name in zip(tabs, APPELLANTS)]:
            browser.answer(visit)
        for tab in tabs:
            tab.wait_for_page()

        shown = [tab.texts("h1")[0] for tab in tabs]
        assert shown == ADDED, f"try {attempt}: the tabs show {shown}"
        listed = listed_after(tabs[0], "/")
        assert listed[:3] == EXAMPLES and sorted(listed[3:]) == ADDED, f"try {attempt}: {listed}"
        assert listed_after(tabs[1], link_to(appeal("Ames"))) == listed
        tabs[0].close_with_others()
