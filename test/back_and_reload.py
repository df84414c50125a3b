#!/usr/bin/env python3
"""Reloads after Back has brought a page out of Chromium's cache. A page test's Back loads it afresh."""
import chromium
from player import GAME, pause_after

GIFT = "/?from=chat#course-47696674.down_left-70-34-4..5w3w3w3w118"


def leave_and_come_back(tab, address, steps):
    """Opens Gift in the same tab, takes the steps there, and goes Back to the page as it was left."""
    tab.read("window.wasLeft = true")
    history = tab.call("Page.getNavigationHistory")
    tab.visit(address + GIFT)
    for button in steps:
        tab.click(button)
    tab.call("Page.navigateToHistoryEntry", entryId=history["entries"][history["currentIndex"]]["id"])
    tab.wait_for("window.wasLeft")


def paused_screen_comes_back(tab, address):
    tab.visit(f"{address}/#play")
    for steps in [[], ["Start", "Pause"]]:
        tab.click("Restart")
        paused = pause_after(tab, bounces=3)
        leave_and_come_back(tab, address, steps)
        assert tab.read(GAME) == paused
        tab.reload()
        assert tab.read(GAME) == paused, tab.read(GAME)
        pause_after(tab, bounces=4)
        assert tab.read("!!document.querySelector(`.backdrop .yarn[d='M10 6L58 54']`)")


chromium.run(paused_screen_comes_back)
