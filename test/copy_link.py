#!/usr/bin/env python3
"""Presses Copy link in a Chromium that refuses the clipboard, which a page test's browser can't."""
import time
import chromium
from player import GAME, keep_slope, pause_after

SLOPE = "/#course-4d79204465736b746f70.down_right-80-44-4.notes-0-0-26-16~paint-42-22-68-40.10"
PAGE = "[location.hash, document.querySelector('h1').textContent]"
LINK = "document.querySelector('dialog[open] textarea')?.value"

# The link is all selected, and none of it is out of sight.
IS_READY_TO_COPY = """{
  const field = document.activeElement, box = field.getBoundingClientRect()
  return field.selectionEnd - field.selectionStart == field.value.length
    && box.left >= 0 && box.right <= innerWidth && document.documentElement.scrollWidth <= innerWidth
    && field.scrollWidth <= field.clientWidth && field.scrollHeight <= field.clientHeight
}"""


def refuse_clipboard(tab):
    tab.call("Browser.setPermission", permission={"name": "clipboard-write"}, setting="denied")


def paused_game_is_left_alone(tab, address):
    refuse_clipboard(tab)
    keep_slope(tab, address)
    for button in ["Screens", "Play Fresh Install"]:
        tab.click(button)
    paused = pause_after(tab, bounces=3)
    for button in ["Screens", "Copy the link to My Desktop"]:
        tab.click(button)
    tab.wait_for("document.body.innerText.includes('copy the link')")
    assert tab.read(PAGE) == ["#screens", "Your quilt"], tab.read(PAGE)
    link = tab.read(LINK)
    for button in ["Done", "Play"]:
        tab.click(button)
    assert tab.read(GAME) == paused and tab.read(LINK) is None
    tab.reload()
    assert tab.read(GAME) == paused
    tab.open_new()
    tab.visit(link)
    assert tab.read(GAME) == ["Custom course", "My Desktop", "0", "Start", "74", "38", "12"]


def ending_and_editor_stay(tab, address):
    refuse_clipboard(tab)
    tab.call("Emulation.setDeviceMetricsOverride", width=360, height=640, deviceScaleFactor=1,
             mobile=False)
    keep_slope(tab, address)
    tab.click("Copy link")
    assert tab.wait_for(LINK) == address + SLOPE and tab.read(IS_READY_TO_COPY)
    assert tab.read(PAGE) == ["#play", "My Desktop"]
    assert tab.read("document.querySelector('.verdict h2').textContent") == "Perfect corner!"
    for button in ["Done", "Make", "Copy link"]:
        tab.click(button)
    assert tab.wait_for(LINK) == address + SLOPE and tab.read(IS_READY_TO_COPY)
    assert tab.read(PAGE) == ["#make", "Make a mess"]

    # The page's clock jumps ahead by over a minute, and then stops, so nothing more is drawn.
    def now(expression):
        return tab.call("Runtime.evaluate", expression=expression)["result"].get("value")

    shown_at = now("performance.now()")
    tab.call("Emulation.setVirtualTimePolicy", policy="advance", budget=70_000)
    while now("performance.now()") < shown_at + 65_000:
        time.sleep(0.05)
    assert now(LINK) == address + SLOPE


chromium.run(paused_game_is_left_alone, ending_and_editor_stay)
