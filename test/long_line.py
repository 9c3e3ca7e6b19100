#!/usr/bin/env python3
"""The timeline keeps up with a line of 5,000 beats. A page test's clock isn't a real one."""

import json
import random
import statistics

from support.chromium import open_pond

BEATS = 5000

# This allows for a slow and busy machine. The times are printed, to compare by hand.
SLOWEST_MS = 250

# A removal works out the water again for every later beat.
SLOWEST_REMOVAL_MS = 1000


def touches(count):
    dice = random.Random(1)
    squares = [{"x": x, "y": y} for x in (1, 2, 3) for y in (2, 3)]
    return [
        {"touch": {"square": dice.choice(squares), "wave": dice.choice(["crest", "trough"])}}
        for _ in range(count)
    ]


def keep(tab, key, moves):
    text = json.dumps({"serial": 1, "moves": moves}, separators=(",", ":"))
    tab.evaluate(f"localStorage['game/{key}'] = {text!r}; 0")


def time_key(tab, key):
    """How long it takes to handle a key on the timeline, and to lay the page out again."""
    return tab.evaluate(
        f"""(async () => {{
          const slider = document.querySelector('[role=slider]')
          const before = slider.ariaValueNow
          await new Promise(requestAnimationFrame)
          const start = performance.now()
          slider.dispatchEvent(new KeyboardEvent('keydown', {{ key: {key!r}, bubbles: true }}))
          await new Promise(requestAnimationFrame)
          slider.getBoundingClientRect()
          if (slider.ariaValueNow == before) throw 'the beat stayed at ' + before
          return performance.now() - start
        }})()"""
    )


def time_removal(tab, key):
    """How long it takes to remove the next touch. It then goes on a beat, to the one after."""
    kept = f"JSON.parse(localStorage['game/{key}']).remembered"
    before = tab.evaluate(kept)
    elapsed = tab.evaluate(
        """(async () => {
          const start = performance.now()
          document.querySelector('.removal button').click()
          await new Promise(requestAnimationFrame)
          return performance.now() - start
        })()"""
    )
    assert tab.evaluate(kept) == ["wait"] + before[1:] != before, "the wrong line was kept"
    tab.press("KeyY", "y")
    return elapsed


with open_pond("2") as tab:
    for seed in range(18):
        keep(tab, f"deep-{seed}", ["wait"] * BEATS)

    # The first pond works out a hint at every beat, and the last has the most ripples.
    for key in ["1", "15"]:
        for name, moves in [("waits", ["wait"] * BEATS), ("touches", touches(BEATS))]:
            keep(tab, key, moves)
            tab.visit_pond(key)
            assert tab.beat() == BEATS, f"pond {key} opened at beat {tab.beat()}"
            for keys in [["Home", "End"], ["ArrowLeft", "ArrowRight"]]:
                times = [time_key(tab, key) for key in keys * 5]
                slower = max(statistics.median(times[0::2]), statistics.median(times[1::2]))
                print(f"pond {key}, {name}, {keys}: {slower:.0f} ms")
                assert slower < SLOWEST_MS
            tab.choose_beat(0)
            assert tab.beat() == 0, f"a click on the timeline's start gave beat {tab.beat()}"
            if name == "touches":
                times = [time_removal(tab, key) for _ in range(3)]
                print(f"pond {key}, removing a touch: {statistics.median(times):.0f} ms")
                assert statistics.median(times) < SLOWEST_REMOVAL_MS
