#!/usr/bin/env python3
"""A sound plays when it's made, or not at all. A page test can't hear, or be refused sound."""

import time

from support.chromium import becomes_true, open_pond
from support.listening import listen_after, sounds, start_listening, stays_silent


def one_beat_from_winning(first):
    """Gives a phone's new tab, which the browser allows no sound until a finger has lifted."""
    first.click(".wait", ".wait", ".wait", "#square-2-2")
    tab = first.open_another()
    tab.tell("Page.bringToFront")
    tab.become_phone()
    start_listening(tab)
    assert tab.figures() == [2, 1, 1, 4], f"the game came back as {tab.figures()}"
    assert not tab.evaluate("navigator.userActivation.hasBeenActive"), "sound is already allowed"
    return tab


def a_wait_has_only_its_own_sound(tab):
    tab.evaluate("markTime(0)")
    tab.tap(".wait")
    assert sounds(tab), "the wait made no sound"
    tab.evaluate("markTime(0.6)")
    assert stays_silent(tab, 2), "an earlier sound played at the wait"


def a_first_tap_that_wins_has_its_chime(tab):
    tab.tap(".timeline", 1)
    assert tab.figures() == [0, 1, 1, 5], f"the tap left {tab.figures()}"
    assert sounds(tab), "the win had no chime"
    time.sleep(6)
    tab.tap(".next")
    assert becomes_true(lambda: tab.figures() == [11, 0, 3, 0]), "pond 7 didn't open"
    a_wait_has_only_its_own_sound(tab)
    assert tab.figures() == [11, 0, 3, 1], f"the wait left {tab.figures()}"


def the_chime_waits_for_a_slow_finger(tab):
    tab.put_finger(".timeline", 0.5)
    tab.put_finger(".timeline", 1, "touchMove")
    assert stays_silent(tab, 2) and tab.beat() == 5, "the drag didn't win silently"
    tab.lift_finger()
    assert sounds(tab), "there was no chime as the finger lifted"


def the_chime_does_not_wait_once_sound_is_allowed(tab):
    tab.tap(".finger")
    tab.put_finger(".timeline", 1)
    assert sounds(tab), "there was no chime while the finger was down"


# Each of these wins, and keeps some or all of the chime from playing.


def the_browser_takes_the_finger(tab):
    tab.put_finger(".timeline", 1)
    tab.lift_finger("touchCancel")


def the_next_tap_comes_at_once(tab):
    the_browser_takes_the_finger(tab)
    tab.tap(".next")


def a_script_presses_wait(tab):
    tab.evaluate("document.querySelector('.wait').click()")


def sound_goes_off_and_on_under_the_finger(tab):
    tab.put_finger(".timeline", 1)
    for _ in range(2):
        tab.evaluate("document.querySelector('.menu .icon').click()")
    tab.lift_finger()


def start_chime(tab):
    tab.tap(".wait")
    assert sounds(tab), "the win made no sound"


def a_call_interrupts(tab):
    start_chime(tab)
    tab.evaluate("Promise.all(contexts().map(it => it.suspend()))")
    time.sleep(1)
    tab.evaluate("markTime(0); Promise.allSettled(contexts().map(it => it.resume()))")


def the_tab_is_frozen(tab):
    start_chime(tab)
    tab.evaluate("document.addEventListener('freeze', () => markTime(0.1))")
    for state in ["frozen", "active"]:
        tab.tell("Page.setWebLifecycleState", state=state)
        time.sleep(1)

    # It wakes up hidden, with no frames.
    tab.tell("Emulation.setFocusEmulationEnabled", enabled=True)


def the_player_leaves_and_comes_back(tab):
    start_chime(tab)
    listen_after(tab, "pagehide")
    tab.visit_pond("1")
    tab.evaluate("history.back()")
    assert becomes_true(lambda: tab.evaluate("location.search") == "?pond=6")

    # A page that's loaded afresh has the listener too, once it has loaded.
    assert becomes_true(lambda: tab.evaluate("!!window.hasSounded"))


def nothing_is_held_over(tab, cut_short):
    cut_short(tab)
    assert "6" in tab.evaluate("localStorage.progress"), "it didn't win"
    assert stays_silent(tab, 2), "the chime played late"
    tab.press("KeyN", "n")
    assert stays_silent(tab), "the chime played at the next key"
    a_wait_has_only_its_own_sound(tab)


for check in [
    a_first_tap_that_wins_has_its_chime,
    the_chime_waits_for_a_slow_finger,
    the_chime_does_not_wait_once_sound_is_allowed,
]:
    with open_pond("6") as first:
        check(one_beat_from_winning(first))

for cut_short in [
    the_browser_takes_the_finger,
    the_next_tap_comes_at_once,
    a_script_presses_wait,
    sound_goes_off_and_on_under_the_finger,
    a_call_interrupts,
    the_tab_is_frozen,
    the_player_leaves_and_comes_back,
]:
    print(cut_short.__name__)
    with open_pond("6") as first:
        nothing_is_held_over(one_beat_from_winning(first), cut_short)
