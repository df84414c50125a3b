#!/usr/bin/env python3
"""Presses the stretching keys as other keyboard layouts report them, in Chromium.

A page test can't do this, since its keys always have their QWERTY letters.
"""
import sys
import chromium

# Each is a key's place, and the letter that it types there.
KEYS = [("KeyS", "s"), ("KeyS", "r")]  # QWERTY, and then Colemak

# The page's main button, its sound, and any dialog.
STATE = """[
  document.getElementById("go")?.textContent.trim(),
  document.querySelector("[aria-label=Sound]")?.getAttribute("aria-pressed"),
  document.querySelectorAll("dialog[open]").length,
]"""
READY, RUNNING = ["Start", "true", 0], ["Pause", "true", 0]


def check(tab, address):
    for visit, (code, key) in enumerate(KEYS):
        tab.visit(f"{address}/?{visit}#play")
        assert tab.read(STATE) == READY
        tab.press(code, key)
        if (state := tab.read(STATE)) != RUNNING:
            sys.exit(f"{code}, typing {key}, should only set the badge off, but left {state}.")

        # The next visit would come back to a game that was left under way.
        tab.click("Restart")


chromium.run(check)
