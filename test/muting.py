#!/usr/bin/env python3
"""With sound off, the page is silent. A page test can't hear it."""

from support.chromium import open_pond
from support.listening import listen_after, sounds, start_listening, stays_silent

TURN_OFF = "[aria-label='Turn sound off']"
TURN_ON = "[aria-label='Turn sound on']"


def turning_sound_off_stops_the_closing_chime(tab):
    tab.still_first_pond()
    assert sounds(tab), "winning made no sound"
    listen_after(tab, "click")
    tab.click(TURN_OFF)
    assert stays_silent(tab), "the chime rang on"
    tab.click(TURN_ON)
    assert stays_silent(tab), "the chime came back"
    tab.press("KeyR", "r")
    tab.click(".wait")
    assert sounds(tab), "a wait made no sound once it was on again"


for check in [turning_sound_off_stops_the_closing_chime]:
    with open_pond("1") as tab:
        start_listening(tab)
        check(tab)
