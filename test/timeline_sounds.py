#!/usr/bin/env python3
"""The timeline and Remove touch are silent, except for a win, and Redo isn't. A page test can't hear."""

from support.chromium import CREST, TROUGH, open_pond
from support.listening import sounds, start_listening, stays_silent


def hush(tab):
    """Ends the notes so far, and forgets that they were heard."""
    tab.click("[aria-label='Turn sound off']", "[aria-label='Turn sound on']")
    tab.evaluate("markTime(0.1)")


def only_moves_by_hand_and_redo_make_a_sound(tab):
    tab.choose_beat(12)
    tab.choose_beat(2)
    assert tab.beat() == 2 and stays_silent(tab), "looking ahead made a sound"
    tab.click("#square-1-3")
    assert sounds(tab), "the touch made no sound"
    hush(tab)
    for beat in [14, 0, 3, 2]:
        tab.choose_beat(beat)
    assert tab.beat() == 2 and stays_silent(tab), "passing the touch made a sound"
    tab.press("KeyY", "y")
    assert sounds(tab), "Redo made no sound"


def a_win_on_the_timeline_has_its_chime(tab):
    tab.choose_beat(3)
    tab.click("#square-2-2")
    hush(tab)
    assert stays_silent(tab), "the chime came before the win"
    tab.choose_beat(5)
    assert sounds(tab), "the win had no chime"


def removing_a_touch_is_silent_even_if_the_line_then_wins(tab):
    tab.click(CREST, "#square-2-2", ".wait", TROUGH, "#square-1-3", CREST, "#square-3-1")
    tab.choose_beat(0)
    hush(tab)
    tab.click(".removal button:enabled")
    assert stays_silent(tab), "removing the touch made a sound"
    tab.choose_beat(4)
    assert sounds(tab), "the win had no chime"


for key, check in [
    ("3", only_moves_by_hand_and_redo_make_a_sound),
    ("6", a_win_on_the_timeline_has_its_chime),
    ("3", removing_a_touch_is_silent_even_if_the_line_then_wins),
]:
    with open_pond(key) as tab:
        start_listening(tab)
        check(tab)
