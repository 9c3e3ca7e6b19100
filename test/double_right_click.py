#!/usr/bin/env python3
"""A double click is one touch with the right button too. A page test can't send one."""

from support.chromium import open_pond

with open_pond("2") as tab:
    for count, expected in [(1, 1), (2, 1), (1, 2)]:
        tab.click("#square-2-2", button="right", count=count)
        assert tab.touches() == expected, f"click {count} left {tab.touches()} touches"
