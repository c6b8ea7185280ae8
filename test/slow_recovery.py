#!/usr/bin/env python3
"""However long a crash's losses take to come back, nothing that's done meanwhile costs any.

Each run holds up the recovery, and uses the page at random. Afterward the page has to have all
that was earned before the crash, and every word that it has shown as found since.
"""
import random
import shutil
import tempfile
import time

from support.chromium import Chromium, serve_site, until

site = serve_site()

# The first database that the page asks for doesn't open until `release()`.
HOLD_RECOVERY = """
const open = IDBFactory.prototype.open;
const released = new Promise(resolve => window.release = resolve);
IDBFactory.prototype.open = function (...args) {
  IDBFactory.prototype.open = open;
  const request = open.apply(this, args);
  request.addEventListener("success", event => {
    event.stopImmediatePropagation();
    window.isHeld = true;
    released.then(() => request.dispatchEvent(new Event("success")));
  }, {once: true});
  return request;
};
"""


def name_cell(browser, columns, guess):
    browser.press("Escape")
    for column in columns:
        browser.click(f"#piece-{column - 1}")
    browser.press(guess)
    browser.wait_for(".made b:not(.unread)")


def set_practice(browser, is_on):
    if bool(browser.texts(".key.practice")) != is_on:
        browser.click("[role=switch]")
    until(lambda: bool(browser.texts(".key.practice")) == is_on, "the switch")


# Chromium may lose a minute of localStorage, so this takes all that the second sitting wrote.
def play_and_crash(profile, spare):
    with Chromium(profile) as browser:
        browser.visit(f"{site}/?word=hand")
        browser.press(*"bed")
        set_practice(browser, True)
        name_cell(browser, [3, 2], "e")
        set_practice(browser, False)
        browser.quit()

    local_storage = f"{profile}/Default/Local Storage"
    shutil.copytree(local_storage, spare, dirs_exist_ok=True)
    with Chromium(profile) as browser:
        browser.visit(f"{site}/?word=hand")
        browser.press(*"goad??")
        set_practice(browser, True)
        name_cell(browser, [1, 4], "b")
        name_cell(browser, [3, 2], "l")
        time.sleep(3)

    shutil.rmtree(local_storage)
    shutil.copytree(spare, local_storage)


# These are all in COD, which has no B or E, so none has a right to change what HAND shows.
def every_kind_of_use(browser):
    return [
        lambda: browser.press("Tab"),
        lambda: browser.press("?"),
        lambda: browser.press("Escape", *"mid"),
        lambda: browser.click("h1"),
        lambda: browser.click(".tally button"),
        lambda: browser.press("/", *"cod", "Enter", "Escape"),
        lambda: [browser.click("[role=switch]"), name_m(browser), browser.click("[role=switch]")],
    ]


def name_m(browser):
    browser.press("Escape")
    browser.click("#piece-2")
    browser.click("#piece-0")
    browser.press("m")


def check(profile, seed):
    with Chromium(profile) as browser:
        hold = browser.call("Page.addScriptToEvaluateOnNewDocument", source=HOLD_RECOVERY)
        browser.start_visit(f"{site}/?word=cod")
        until(lambda: browser.evaluate("window.isHeld"), "the recovery to begin")
        browser.call("Page.removeScriptToEvaluateOnNewDocument", **hold)
        uses, shown = every_kind_of_use(browser), set()
        random.Random(seed).shuffle(uses)
        for use in uses:
            use()
            time.sleep(0.1)
            shown |= set(browser.texts(".found"))

        # One run in three leaves the page before the recovery is over.
        if seed % 3 != 0:
            browser.evaluate("release()")
            browser.wait_for("#board")
            time.sleep(0.5)

        browser.visit(f"{site}/?word=hand")
        kept = {
            "finds": set(browser.texts(".found")),
            "star": "★ Solved!" in browser.texts(".twins")[0],
            "hinted letters": len(browser.texts(".hint .glyph")),
            "practice": bool(browser.texts(".key.practice")),
            "marks": [len(browser.texts(f"#letter-{letter} .earned")) for letter in [1, 4]],
        }
        assert kept == {
            "finds": {"BED", "GOAD"},
            "star": True,
            "hinted letters": 2,
            "practice": True,
            "marks": [1, 0],  # B earned its mark just before the crash, and E lost its own.
        }, f"with seed {seed}, HAND has {kept}"

        browser.visit(f"{site}/?word=cod")
        assert shown <= set(browser.texts(".found")), f"with seed {seed}, {shown} didn't stay"


with tempfile.TemporaryDirectory(ignore_cleanup_errors=True) as folder:
    play_and_crash(f"{folder}/crashed", f"{folder}/spare")
    for seed in range(1, 5):
        shutil.copytree(f"{folder}/crashed", f"{folder}/{seed}", symlinks=True)
        check(f"{folder}/{seed}", seed)
