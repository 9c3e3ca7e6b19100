#!/usr/bin/env python3
"""The letter keys work on any layout. A page test can't choose a key's position."""

from support.chromium import open_pond

with open_pond("3") as tab:
    tab.click(".wait", ".wait", ".wait")
    for code, key, expected in [("KeyZ", "я", 2), ("KeyZ", "y", 2), ("KeyY", "z", 1), ("KeyR", "к", 0)]:
        tab.press(code, key)
        assert tab.beat() == expected, f"{code} typing {key} left beat {tab.beat()}, not {expected}"
