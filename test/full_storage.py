#!/usr/bin/env python3
"""Kept games never take the room that a score needs. A page test's storage has no real quota."""

import json

from support.chromium import open_pond


def fill_storage(tab):
    tab.evaluate(
        """{
          let filler = ''
          for (let size = 1 << 24; size > 0; size >>= 1) {
            try { localStorage.filler = filler + 'x'.repeat(size) } catch { continue }
            filler = localStorage.filler
          }
        }"""
    )


def only_the_oldest_game_is_given_up_for_a_score(tab):
    tab.evaluate("""localStorage.progress = '{"fewest_touches":{"5":9}}'""")
    for key in ["4", "3", "2"]:
        tab.visit_pond(key)
        tab.click(".wait")
    tab.visit_pond("1")
    fill_storage(tab)
    tab.still_first_pond()
    assert tab.beat() == 3, "play didn't go on"

    scores = json.loads(tab.evaluate("localStorage.progress"))["fewest_touches"]
    assert scores == {"5": 9, "1": 1}, f"the saved scores are {scores}"
    assert "couldn't be saved" not in tab.evaluate("document.body.innerText"), "a false alarm"

    for key, expected in [("4", 0), ("3", 1), ("2", 1)]:
        tab.visit_pond(key)
        assert tab.beat() == expected, f"pond {key} opened at beat {tab.beat()}"


def no_save_of_another_page_is_given_up_for_a_score(tab):
    others = [f"game/chess-{number}" for number in [1, 2, 3]]
    for name in others:
        tab.evaluate(f"localStorage[{name!r}] = 'e4 e5'")
    tab.click(".wait")
    tab.visit_pond("1")
    fill_storage(tab)
    tab.still_first_pond()
    for name in others:
        assert tab.evaluate(f"localStorage[{name!r}]") == "e4 e5", f"{name} was given up for a score"

    tab.visit_pond("4")
    assert tab.beat() == 0, f"pond 4 opened at beat {tab.beat()}"
    tab.click(".menu button", "dialog h2")
    first_tile = tab.evaluate("document.querySelector('.tile').ariaLabel")
    assert first_tile == "First Ring. Best 1, par 1", f"the score was lost: {first_tile}"


for pond, check in [
    ("1", only_the_oldest_game_is_given_up_for_a_score),
    ("4", no_save_of_another_page_is_given_up_for_a_score),
]:
    with open_pond(pond) as tab:
        check(tab)
