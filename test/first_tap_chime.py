#!/usr/bin/env python3
"""A win's chime plays at the win, or as the finger lifts if the browser allows none until then."""

import time

from support.chromium import CREST, becomes_true
from support.listening import sounds, stays_silent
from support.phone import a_wait_has_only_its_own_sound, pond_6_one_beat_from_winning


def a_first_tap_that_wins_has_its_chime(tab):
    tab.tap(".timeline", 1)
    assert tab.figures() == [0, 1, 1, 5], f"the tap left {tab.figures()}"
    assert sounds(tab), "the win had no chime"
    time.sleep(6)
    tab.tap(".next")
    assert becomes_true(lambda: tab.figures() == [11, 0, 3, 0]), "pond 7 didn't open"
    a_wait_has_only_its_own_sound(tab)
    assert tab.figures() == [11, 0, 3, 1], f"the wait left {tab.figures()}"


def the_chime_waits_for_a_slow_finger(tab):
    tab.put_finger(".timeline", 0.5)
    tab.put_finger(".timeline", 1, "touchMove")
    assert stays_silent(tab, 2) and tab.beat() == 5, "the drag didn't win silently"
    tab.lift_finger()
    assert sounds(tab), "there was no chime as the finger lifted"


def the_chime_does_not_wait_once_sound_is_allowed(tab):
    tab.tap(CREST)
    tab.put_finger(".timeline", 1)
    assert sounds(tab), "there was no chime while the finger was down"


for check in [
    a_first_tap_that_wins_has_its_chime,
    the_chime_waits_for_a_slow_finger,
    the_chime_does_not_wait_once_sound_is_allowed,
]:
    with pond_6_one_beat_from_winning() as tab:
        check(tab)
