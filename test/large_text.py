#!/usr/bin/env python3
"""With the browser's text enlarged, each letter of the chart stays inside its own key."""
import itertools
import tempfile

from support.chromium import Chromium, serve_site, until

# For each key: its box, its letter's, and that of its dots or of each of its marks.
MEASURE = """[...document.querySelectorAll(".key")].map(key =>
  [key, ...key.querySelectorAll("b, .glyph, .marks span")].map(part => {
    const {left, top, right, bottom} = part.getBoundingClientRect();
    return {left, top, right, bottom};
  }))"""

ROUNDING = 0.05


def is_inside(inner, outer):
    return all(inner[side] >= outer[side] - ROUNDING for side in ["left", "top"]) and all(
        inner[side] <= outer[side] + ROUNDING for side in ["right", "bottom"]
    )


def any_overlap(boxes):
    return any(
        min(one["right"], other["right"]) - max(one["left"], other["left"]) > ROUNDING
        and min(one["bottom"], other["bottom"]) - max(one["top"], other["top"]) > ROUNDING
        for one, other in itertools.combinations(boxes, 2)
    )


def check(browser, font_size, width):
    screen = {"width": width, "height": 800, "deviceScaleFactor": 1, "mobile": True}
    browser.call("Emulation.setDeviceMetricsOverride", **screen)
    browser.call("Page.setFontSizes", fontSizes={"standard": font_size})
    root_size = "getComputedStyle(document.documentElement).fontSize"
    until(lambda: browser.evaluate(root_size) == f"{font_size}px", "the font size")

    keys, where = browser.evaluate(MEASURE), f"at font size {font_size}, {width} pixels wide"
    assert len(keys) == 26 and not any_overlap([key for key, *_ in keys]), f"keys overlap {where}"
    for letter, (key, *parts) in zip("ABCDEFGHIJKLMNOPQRSTUVWXYZ", keys):
        assert 0 <= key["left"] and key["right"] <= width, f"{letter} is off the screen {where}"
        assert all(is_inside(part, key) for part in parts), f"{letter} spills out {where}"
        assert len(parts) >= 2 and not any_overlap(parts), f"{letter} overlaps its dots {where}"


with tempfile.TemporaryDirectory(ignore_cleanup_errors=True) as profile:
    with Chromium(profile) as browser:
        browser.visit(serve_site())
        for is_practice in [False, True]:
            if is_practice:
                browser.press("Tab", " ")
                browser.wait_for(".key.practice")
            for font_size, width in itertools.product([20, 24, 32], [320, 390]):
                check(browser, font_size, width)
