#!/usr/bin/env python3
"""With sound off, the page is silent. A page test can't hear it."""

from support.chromium import becomes_true, open_pond
from support.listening import listen_after, sounds, start_listening, stays_silent

TURN_OFF = "[aria-label='Turn sound off']"
TURN_ON = "[aria-label='Turn sound on']"

# Moves in the first pond that end in each kind of sound: a lap, a drip, a bell and the chime.
SOUNDS = [[".wait"], ["#square-1-1"], ["#square-0-2"], [".wait", ".wait", "#square-2-2"]]


def turning_sound_off_stops_the_closing_chime(tab):
    tab.still_first_pond()
    assert sounds(tab), "winning made no sound"
    listen_after(tab, "click")
    tab.click(TURN_OFF)
    assert stays_silent(tab), "the chime rang on"
    tab.click(TURN_ON)
    assert stays_silent(tab), "the chime came back"
    tab.press("KeyR", "r")
    tab.click(".wait")
    assert sounds(tab), "a wait made no sound once it was on again"


def every_sound_stops_whichever_tab_turns_it_off(tab):
    other = tab.open_another()
    for muter, event in [(tab, "click"), (other, "storage")]:
        for moves in SOUNDS:
            tab.press("KeyR", "r")
            tab.click(*moves)
            assert sounds(tab), f"{moves} made no sound"
            listen_after(tab, event)
            muter.evaluate(f"document.querySelector({TURN_OFF!r}).click()")

            # Notes that hadn't begun must stay gone, even if sound is back before they were due.
            tab.click(TURN_ON)
            assert stays_silent(tab), f"{moves} rang on after the {event} that turned sound off"


def no_move_sounds_while_it_is_off(tab):
    tab.click(TURN_OFF)
    for moves in SOUNDS:
        tab.press("KeyR", "r")
        tab.click(*moves)
        assert tab.beat() == len(moves) and stays_silent(tab), f"{moves} sounded with sound off"

    tab.visit_pond("1")
    tab.click(".wait")
    assert tab.beat() == 1 and stays_silent(tab), "a wait sounded after a reload"
    tab.click(TURN_ON, ".wait")
    assert sounds(tab), "a wait made no sound once it was on again"


def a_game_comes_back_silently(tab):
    tab.click(".wait", "#square-1-1")
    tab.visit_pond("2")
    tab.click(".menu button", ".tile")
    assert becomes_true(lambda: tab.beat() == 2) and stays_silent(tab), "its moves were heard again"


for check in [
    turning_sound_off_stops_the_closing_chime,
    every_sound_stops_whichever_tab_turns_it_off,
    no_move_sounds_while_it_is_off,
    a_game_comes_back_silently,
]:
    with open_pond("1") as tab:
        start_listening(tab)
        check(tab)
