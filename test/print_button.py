#!/usr/bin/env python3
"""When Print asks the browser to print, the dialog has closed and the views and counts are showing."""
import sys

sys.dont_write_bytecode = True
from support.chromium import Chromium

# Takes the place of the browser's print dialog, and notes what the page shows at that moment.
WATCH_PRINTING = """window.print = () => window.printed = {
    case: document.querySelector("h1").textContent,
    stage: document.querySelector("[role=tab][aria-selected=true]").textContent,
    tables: document.querySelectorAll(".tally").length,
    dialogs: document.querySelectorAll("dialog[open]").length,
}"""

with Chromium() as browser:
    [tab] = browser.new_tabs(1)
    tab.visit("/")
    tab.evaluate(WATCH_PRINTING)
    for control in [
        "[aria-label=Appeals]",
        "[role=menuitemradio]:nth-child(3)",
        "[role=tab]:nth-child(3)",
    ]:
        tab.click(control)
    assert tab.texts(".seats-note") == ["A majority is 5 of 9. The bench is full."]

    tab.click("[aria-label=Share]")
    assert tab.texts("dialog[open] .row button")[2] == "Print"
    tab.click("dialog[open] .row button:nth-child(3)")
    tab.wait_for("window.printed")
    printed = tab.evaluate("window.printed")
    assert printed == dict(case="Vance v. City of Alder", stage="Views and counts", tables=1, dialogs=0), printed
