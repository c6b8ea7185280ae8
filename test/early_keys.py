#!/usr/bin/env python3
"""After a real crash, keys that are pressed while the page opens lose no find and no star."""
import contextlib
import shutil
import tempfile
import time

from support.chromium import Chromium, serve_site, until

site = serve_site()


def play_and_crash(profile):
    with Chromium(profile) as browser:
        browser.visit(site)
        browser.press(*"bed")
        browser.wait_for(".found")
        browser.quit()

    with Chromium(profile) as browser:
        browser.visit(site)
        time.sleep(7)  # Chromium now writes localStorage to disk, and not again for a minute.
        browser.press(*"goad", "/")
        browser.wait_for("dialog input:focus")
        browser.press(*"cod", "Enter")
        until(lambda: not browser.texts("dialog"), "the dialog to close")
        browser.press(*"dim")
        browser.wait_for(".twins .found")
        time.sleep(1.5)


@contextlib.contextmanager
def reopening_cod(crashed, slowed=1):
    with tempfile.TemporaryDirectory(ignore_cleanup_errors=True) as profile:
        shutil.copytree(crashed, profile, symlinks=True, dirs_exist_ok=True)
        with Chromium(profile) as browser:
            browser.call("Emulation.setCPUThrottlingRate", rate=slowed)
            browser.start_visit(f"{site}/?word=cod")
            yield browser


def expect_solved(browser, words):
    browser.wait_for("#board")
    found = set(browser.texts(".found"))
    assert found == words, f"found {found}, and not {words}"
    assert "★ Solved!" in browser.texts(".twins")[0]


def expect_kept(browser, in_cod):
    expect_solved(browser, in_cod)
    for start, words in [("cod", in_cod), ("hand", {"BED", "GOAD"})]:
        browser.visit(f"{site}/?word={start}")
        expect_solved(browser, words)


def try_mid(browser):
    browser.press(*"mid", "Escape", waits=False)
    return "MID" in browser.texts(".found")


with tempfile.TemporaryDirectory(ignore_cleanup_errors=True) as crashed:
    play_and_crash(crashed)
    with reopening_cod(crashed) as browser:
        for _ in range(50):
            browser.press("Tab", waits=False)
            time.sleep(0.03)
        expect_kept(browser, {"DIM"})

    for slowed in [1, 6]:
        with reopening_cod(crashed, slowed) as browser:
            until(lambda: try_mid(browser), "MID to be found")
            expect_kept(browser, {"DIM", "MID"})
