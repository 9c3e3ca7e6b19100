#!/usr/bin/env python3
"""Each press starts the notes of its own tune, and no others. A page test can't count them."""

import time

from support.chromium import CREST, open_pond

COUNTER = """{
  window.notes = 0
  const start = AudioScheduledSourceNode.prototype.start
  AudioScheduledSourceNode.prototype.start = function (...when) {
    notes += 1
    start.apply(this, when)
  }
}"""

# A wait has one note. A touch has one, and a bell for each ripple that it cancels. A win adds seven.
PRESSES = [
    ("the first wait", lambda tab: tab.click(".wait"), 1),
    ("the second wait", lambda tab: tab.click(".wait"), 1),
    ("the trough", lambda tab: tab.click("#square-1-3"), 5),
    ("the crest that wins", lambda tab: tab.click(CREST, "#square-3-1"), 12),
    ("Undo", lambda tab: tab.click(".tools > :nth-child(1)"), 0),
    ("Redo", lambda tab: tab.click(".tools > :nth-child(2)"), 12),
    ("Undo again", lambda tab: tab.click(".tools > :nth-child(1)"), 0),
    ("a win on the timeline", lambda tab: tab.choose_beat(4), 7),
]

with open_pond("3") as tab:
    tab.evaluate(COUNTER)
    for name, press, expected in PRESSES:
        tab.evaluate("notes = 0")
        press(tab)
        time.sleep(1.5)
        assert (notes := tab.evaluate("notes")) == expected, f"{name} started {notes} notes"
