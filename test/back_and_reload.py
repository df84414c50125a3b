#!/usr/bin/env python3
"""Reloads after Back has brought a page out of Chromium's cache. A page test's Back loads it afresh."""
import chromium
from player import GAME, pause_after

GIFT = "/?from=chat#course-47696674.down_left-70-34-4..5w3w3w3w118"


def press(tab, buttons):
    for button in buttons:
        tab.click(button)


def mark_place(tab):
    """Gives a function that goes through the history to this page, and fails if it's loaded again."""
    history = tab.call("Page.getNavigationHistory")
    entry = history["entries"][history["currentIndex"]]["id"]
    tab.read(f"window.entry = {entry}")

    def come_back():
        tab.call("Page.navigateToHistoryEntry", entryId=entry)
        tab.wait_for(f"window.entry == {entry}")

    return come_back


def leave_and_come_back(tab, address, steps):
    go_back = mark_place(tab)
    tab.visit(address + GIFT)
    press(tab, steps)
    go_back()


def expect_reload_to_change_nothing(tab, case):
    shown = tab.read(GAME)
    tab.reload()
    assert tab.read(GAME) == shown, f"{case}: {shown} became {tab.read(GAME)}"


def paused_screen_comes_back(tab, address):
    tab.visit(f"{address}/#play")
    for steps in [[], ["Start", "Pause"]]:
        tab.click("Restart")
        paused = pause_after(tab, bounces=3)
        leave_and_come_back(tab, address, steps)
        assert tab.read(GAME) == paused
        tab.reload()
        assert tab.read(GAME) == paused, tab.read(GAME)
        pause_after(tab, bounces=4)
        assert tab.read("!!document.querySelector(`.backdrop .yarn[d='M10 6L58 54']`)")


# The buttons that open each kind of desktop, and then that start a game on it or leave it waiting.
DESKTOPS = [["Screens", "Play Fresh Install"], ["Screens", "Play B"], ["Make", "Solve it"]]
GAMES = [desktop + ["Restart"] + start for desktop in DESKTOPS for start in [[], ["Start", "Pause"]]]


def open_with_course(tab, address):
    tab.visit(f"{address}/#screens")
    tab.read("""localStorage["hit-the-corner"] = '{"courses":["42.down_left-70-34-4..5w3w3w3w118"]}'""")
    tab.reload()


def after_back(left):
    def check(tab, address):
        open_with_course(tab, address)
        for meanwhile in [game for game in GAMES if game != left]:
            press(tab, left)
            leave_and_come_back(tab, address, meanwhile)
            expect_reload_to_change_nothing(tab, f"{left}, and meanwhile {meanwhile}")

    return check


def after_forward_or_by_way_of_screens(tab, address):
    open_with_course(tab, address)
    press(tab, GAMES[1] + ["Screens"])
    leave_and_come_back(tab, address, ["Start", "Pause"])
    tab.click("Play")
    expect_reload_to_change_nothing(tab, "Back to Screens")

    go_back = mark_place(tab)
    tab.visit(address + GIFT)
    press(tab, ["Start", "Pause"])
    go_forward = mark_place(tab)
    go_back()
    press(tab, ["Resume", "Pause"])
    go_forward()
    expect_reload_to_change_nothing(tab, "Forward")


chromium.run(paused_screen_comes_back, *map(after_back, GAMES), after_forward_or_by_way_of_screens)
