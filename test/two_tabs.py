#!/usr/bin/env python3
"""Tabs that play at the very same time keep both games. A page test's tabs only take turns."""

from support.chromium import becomes_true, open_pond


def start_waiting(tab, beats):
    """Waits as fast as the tab can. Unlike a timer, a message isn't slowed in a hidden tab."""
    tab.evaluate(
        f"""window.left = {beats}
        window.channel = new MessageChannel()
        channel.port1.onmessage = () => {{
          document.querySelector('.wait').click()
          if (--left > 0) channel.port2.postMessage('')
        }}
        channel.port2.postMessage('')"""
    )


with open_pond("4") as first:
    second = first.open_another()
    first.visit_pond("3")
    games = [(first, "3", 300), (second, "4", 301)]
    for tab, _, beats in games:
        start_waiting(tab, beats)
    assert becomes_true(lambda: first.evaluate("left") == second.evaluate("left") == 0, seconds=120)

    for tab, key, beats in games:
        tab.tell("Page.bringToFront")
        tab.visit_pond(key)
        assert tab.beat() == beats, f"pond {key} came back at beat {tab.beat()}"
