#!/usr/bin/env python3
"""With forced colors, in a light theme and a dark one, every mark can still be seen."""
import itertools
import json
import sys

sys.dont_write_bytecode = True
from support.chromium import Chromium

# The brightness of each pixel of a picture, a row at a time, from 0 to 1.
READ_PIXELS = """async png => {
    const image = await createImageBitmap(new Blob([Uint8Array.from(atob(png), it => it.charCodeAt(0))]));
    const canvas = new OffscreenCanvas(image.width, image.height).getContext("2d");
    canvas.drawImage(image, 0, 0);
    const {data} = canvas.getImageData(0, 0, image.width, image.height);
    const light = at => [0.2126, 0.7152, 0.0722].reduce((sum, share, c) => sum + share * (data[at + c] / 255) ** 2.2, 0);
    return Array.from({length: image.height}, (_, y) => Array.from({length: image.width}, (_, x) => light(4 * (y * image.width + x))));
}"""


def pictures(tab, selector, margin=0):
    """The pixels of each match, once the page has stopped moving."""
    tab.evaluate("new Promise(done => requestAnimationFrame(() => requestAnimationFrame(done)))")
    tab.evaluate("document.getAnimations().forEach(it => it.finish())")
    boxes = tab.evaluate(f"""[...document.querySelectorAll({json.dumps(selector)})]
        .map(it => it.getBoundingClientRect())
        .map(it => [it.left - {margin}, it.top - {margin}, it.right + {margin}, it.bottom + {margin}].map(Math.round))""")
    assert boxes, f"nothing matches {selector}"
    x, y = min(box[0] for box in boxes), min(box[1] for box in boxes)
    clip = dict(x=x, y=y, width=max(box[2] for box in boxes) - x, height=max(box[3] for box in boxes) - y, scale=1)
    rows = tab.evaluate(f"({READ_PIXELS})('{tab.call('Page.captureScreenshot', clip=clip)['data']}')")
    return [[row[left - x:right - x] for row in rows[top - y:bottom - y]] for left, top, right, bottom in boxes]


def contrast(one, other):
    return (max(one, other) + 0.05) / (min(one, other) + 0.05)


def differ(one, other):
    """Whether a person could tell two pictures apart, without telling hues apart."""
    return sum(contrast(a, b) >= 3 for rows in zip(one, other) for a, b in zip(*rows)) >= 20


def shown_by_pointing(tab):
    tab.hover("h1")
    before = pictures(tab, ".view", margin=3)
    tab.hover(".suggestion h3")
    ids = tab.evaluate("[...document.querySelectorAll('.view')].map(it => it.id)")
    return [id for id, *pair in zip(ids, before, pictures(tab, ".view", margin=3)) if differ(*pair)]


def expect_suggestion_shown(tab):
    # The first suggestion is Castillo's view of 2.1.
    assert shown_by_pointing(tab) == ["view-3-4"], "the suggestion isn't shown"
    tab.click("[aria-label='Settle every view of Abara']")
    assert shown_by_pointing(tab) == ["view-3-4"], "it isn't shown beside settled views"


def expect_shapes_filled(tab):
    ground = pictures(tab, "h1")[0][0][-1]

    def filled(selector, down):
        middles = [rows[int(down * len(rows))][len(rows[0]) // 2] for rows in pictures(tab, selector)]
        return [contrast(middle, ground) >= 3 for middle in middles]

    assert filled(".opinion-plurality .seats span", 0.5) == [False, False, True, True, False], "the plurality's seats"
    joins = tab.evaluate("[...document.querySelectorAll('.seats span')].map(it => it.matches('.joins'))")
    assert filled(".seats span", 0.5) == joins, "an opinion's seats"
    assert filled(".pediment", 0.5) == [True], "the roof"
    assert filled(".pillar", 0.2) == filled(".pillar", 0.8) == [True] * 3, "the pillars"
    assert filled("svg.judge", 0.2) == [True] * 5, "the judges"


def expect_legible(tab, selector, inset=0):
    for rows in pictures(tab, selector, margin=-inset):
        assert contrast(min(map(min, rows)), max(map(max, rows))) >= 4.5, f"can't read {selector}"


def expect_states_differ(tab):
    """Every mix of marks that one view can have looks unlike every other."""
    tab.call("Input.dispatchKeyEvent", type="keyDown", key="Shift")
    mixes = ["", "pointed-at", "settled", "changed", "pointed-at changed"]
    for view in ["#view-2-4", "#view-3-4", "#view-3-9"]:
        looks, plain = {}, tab.evaluate(f"document.querySelector('{view}').className")
        for mix, step in itertools.product(mixes, ["focus", "blur"]):
            tab.evaluate(f"{{ const it = document.querySelector('{view}'); it.className = '{plain} {mix}'; it.{step}() }}")
            [looks[mix, step]] = pictures(tab, view, margin=5)
            expect_legible(tab, view, inset=7)
        for one, other in itertools.combinations(looks, 2):
            assert differ(looks[one], looks[other]), f"{one} looks like {other}"


def expect_pressed_buttons_legible(tab):
    tab.click("[aria-label='Settle every view of Abara']")
    expect_legible(tab, ".lock[aria-pressed=true] svg")
    tab.click("[role=tab]:nth-child(2)")
    expect_legible(tab, ".whole[aria-pressed=true] > *")
    tab.click("[role=treeitem][aria-expanded]")
    expect_legible(tab, "[role=treeitem][aria-selected=true] :is(.needs, .heading, .heading > span)")


CHECKS = [expect_suggestion_shown, expect_shapes_filled, expect_states_differ, expect_pressed_buttons_legible]
faults = []
with Chromium() as browser:
    for theme, check in itertools.product(["light", "dark"], CHECKS):
        [tab] = browser.new_tabs(1)
        tab.resize(1280, 2000)
        tab.call("Emulation.setEmulatedMedia", features=[
            {"name": "forced-colors", "value": "active"}, {"name": "prefers-color-scheme", "value": theme},
        ])
        tab.visit("/")
        try:
            check(tab)
        except AssertionError as fault:
            faults.append(f"{theme}: {fault}")
        tab.close_with_others()

sys.exit("\n".join(faults) or None)
