#!/usr/bin/env python3
"""A sound plays when it's made, or not at all. A page test can't hear, or be refused sound."""

import time

from support.chromium import becomes_true, open_pond
from support.listening import sounds, start_listening, stays_silent


def one_beat_from_winning(first):
    """Gives a phone's new tab, which the browser allows no sound until a finger has lifted."""
    first.click(".wait", ".wait", ".wait", "#square-2-2")
    tab = first.open_another()
    tab.tell("Page.bringToFront")
    tab.become_phone()
    start_listening(tab)
    assert tab.figures() == [2, 1, 1, 4], f"the game came back as {tab.figures()}"
    assert not tab.evaluate("navigator.userActivation.hasBeenActive"), "sound is already allowed"
    return tab


def a_wait_has_only_its_own_sound(tab):
    tab.evaluate("markTime(0)")
    tab.tap(".wait")
    assert sounds(tab), "the wait made no sound"
    tab.evaluate("markTime(0.6)")
    assert stays_silent(tab, 2), "an earlier sound played at the wait"


def a_first_tap_that_wins_has_its_chime(tab):
    tab.tap(".timeline", 1)
    assert tab.figures() == [0, 1, 1, 5], f"the tap left {tab.figures()}"
    assert sounds(tab), "the win had no chime"
    time.sleep(6)
    tab.tap(".next")
    assert becomes_true(lambda: tab.figures() == [11, 0, 3, 0]), "pond 7 didn't open"
    a_wait_has_only_its_own_sound(tab)
    assert tab.figures() == [11, 0, 3, 1], f"the wait left {tab.figures()}"


for check in [a_first_tap_that_wins_has_its_chime]:
    with open_pond("6") as first:
        check(one_beat_from_winning(first))
