#!/usr/bin/env python3
"""The page writes only names that README.md lists. A page test doesn't show the one that Stet adds."""

from support.chromium import FOLDER, open_pond

with open_pond("3") as tab:
    tab.click(".wait")
    tab.visit_pond("1")
    tab.still_first_pond()
    assert tab.figures() == [0, 1, 1, 3], f"the figures are {tab.figures()}"

    *own, build_note = sorted(tab.evaluate("Object.keys(localStorage)"))
    assert own == ["game/3", "progress"], f"the game's own names are {own}"
    folder = tab.evaluate("location.origin") + FOLDER
    assert build_note.startswith(f"stet:newest build {folder}"), f"the last name is {build_note}"
