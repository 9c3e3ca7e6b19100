#!/usr/bin/env python3
"""A double click is one touch with the right button too. A page test can't send one."""

from support.chromium import open_pond


def right_click(tab, click_count):
    box = tab.evaluate("document.querySelector('#square-2-2').getBoundingClientRect().toJSON()")
    mouse = {"x": box["x"] + 5, "y": box["y"] + 5, "button": "right", "clickCount": click_count}
    for step in ["mousePressed", "mouseReleased"]:
        tab.tell("Input.dispatchMouseEvent", type=step, **mouse)


def touches(tab):
    tab.evaluate("new Promise(requestAnimationFrame)")
    return int(tab.evaluate("document.querySelectorAll('.score dd')[1].textContent"))


with open_pond("2") as tab:
    for click_count, expected in [(1, 1), (2, 1), (1, 2)]:
        right_click(tab, click_count)
        assert touches(tab) == expected, f"click {click_count} left {touches(tab)} touches"
