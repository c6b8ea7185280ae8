#!/usr/bin/env python3
"""On any screen and with any size of text, each letter of the chart stays inside its own key."""
import itertools
import random
import tempfile

from support.chromium import Chromium, serve_site, until

# For each key: its box, its letter's, and that of its dots or of each of its marks.
MEASURE = """[...document.querySelectorAll(".key")].map(key =>
  [key, ...key.querySelectorAll("b, .glyph, .marks span")].map(part => {
    const {left, top, right, bottom} = part.getBoundingClientRect();
    return {left, top, right, bottom};
  }))"""

ROUNDING = 0.05


def is_inside(inner, outer):
    return all(inner[side] >= outer[side] - ROUNDING for side in ["left", "top"]) and all(
        inner[side] <= outer[side] + ROUNDING for side in ["right", "bottom"]
    )


def any_overlap(boxes):
    return any(
        min(one["right"], other["right"]) - max(one["left"], other["left"]) > ROUNDING
        and min(one["bottom"], other["bottom"]) - max(one["top"], other["top"]) > ROUNDING
        for one, other in itertools.combinations(boxes, 2)
    )


def check(browser, font_size, width):
    screen = {"width": width, "height": 800, "deviceScaleFactor": 1, "mobile": True}
    browser.call("Emulation.setDeviceMetricsOverride", **screen)
    browser.call("Page.setFontSizes", fontSizes={"standard": font_size})
    root_size = "getComputedStyle(document.documentElement).fontSize"
    until(lambda: browser.evaluate(root_size) == f"{font_size}px", "the font size")

    keys, where = browser.evaluate(MEASURE), f"at font size {font_size}, {width} pixels wide"
    assert len(keys) == 26 and not any_overlap([key for key, *_ in keys]), f"keys overlap {where}"
    for letter, (key, *parts) in zip("ABCDEFGHIJKLMNOPQRSTUVWXYZ", keys):
        assert 0 <= key["left"] and key["right"] <= width, f"{letter} is off the screen {where}"
        assert all(is_inside(part, key) for part in parts), f"{letter} spills out {where}"
        assert len(parts) >= 2 and not any_overlap(parts), f"{letter} overlaps its dots {where}"

    # Nothing is shrunk to fit, and a screen with room for all the columns still has them.
    is_narrow = width <= 44 * font_size
    em = font_size * (0.9 if is_narrow else 1.05)
    letter_size = browser.evaluate('getComputedStyle(document.querySelector(".key b")).fontSize')
    assert float(letter_size.removesuffix("px")) >= 1.1 * em - ROUNDING, f"small letters {where}"
    for _, _, *drawn in keys:
        least = em if len(drawn) == 1 else 0.55 * em
        assert all(box["right"] - box["left"] >= least - ROUNDING for box in drawn), f"shrunk {where}"
    if font_size == 16:
        assert len({key["left"] for key, *_ in keys}) == (7 if is_narrow else 13), f"columns {where}"


def screens():
    yield from itertools.product([20, 24, 32], [320, 390])
    draw = random.Random(0)
    for font_size in [16, 17, 20, 24, 28, 32]:
        # The keys are tightest just beside a width at which the layout changes.
        edges = [rems * font_size + step for rems in [20, 44, 60] for step in [-1, 0, 1]]
        drawn = [draw.randrange(320, 640), draw.randrange(320, 640), draw.randrange(640, 2560)]
        yield from ((font_size, width) for width in [320, *edges, *drawn] if width >= 320)


with tempfile.TemporaryDirectory(ignore_cleanup_errors=True) as profile:
    with Chromium(profile) as browser:
        browser.visit(serve_site())
        for is_practice in [False, True]:
            if is_practice:
                browser.press("Tab", " ")
                browser.wait_for(".key.practice")
            for font_size, width in screens():
                check(browser, font_size, width)
