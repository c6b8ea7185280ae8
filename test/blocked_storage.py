#!/usr/bin/env python3
"""With site data blocked in the browser, the page opens, plays and says that it can't save."""
import json
import pathlib
import tempfile

from support.chromium import Chromium, serve_site, until

# Chromium's setting "Don't allow sites to save data on your device".
BLOCK_SITE_DATA = {"profile": {"default_content_setting_values": {"cookies": 2}}}

IS_BLOCKED = "(() => { try { localStorage; return false } catch { return true } })()"
WARNING = "Your changes couldn't be saved on this device."

with tempfile.TemporaryDirectory(ignore_cleanup_errors=True) as profile:
    preferences = pathlib.Path(profile, "Default", "Preferences")
    preferences.parent.mkdir()
    preferences.write_text(json.dumps(BLOCK_SITE_DATA))
    with Chromium(profile) as browser:
        browser.visit(serve_site())
        assert browser.evaluate(IS_BLOCKED), "Chromium ignored the setting"
        browser.press(*"bed")
        until(lambda: browser.texts(".found") == ["BED"], "BED to be found")
        until(lambda: WARNING in browser.evaluate("document.body.innerText"), "the warning")
