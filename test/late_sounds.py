#!/usr/bin/env python3
"""No sound is held over for later. A page test can't hear, or be refused sound."""

import time

from support.chromium import becomes_true
from support.listening import listen_after, sounds, stays_silent
from support.phone import a_wait_has_only_its_own_sound, pond_6_one_beat_from_winning

# Each of these wins, and keeps some or all of the chime from playing.


def the_browser_takes_the_finger(tab):
    tab.put_finger(".timeline", 1)
    tab.lift_finger("touchCancel")


def the_next_tap_comes_at_once(tab):
    the_browser_takes_the_finger(tab)
    tab.tap(".next")


def a_script_presses_wait(tab):
    tab.evaluate("document.querySelector('.wait').click()")


def sound_goes_off_and_on_under_the_finger(tab):
    tab.put_finger(".timeline", 1)
    for _ in range(2):
        tab.evaluate("document.querySelector('.menu .icon').click()")
    tab.lift_finger()


def start_chime(tab):
    tab.tap(".wait")
    assert sounds(tab), "the win made no sound"


def a_call_interrupts(tab):
    start_chime(tab)
    tab.evaluate("Promise.all(contexts().map(it => it.suspend()))")
    time.sleep(1)
    tab.evaluate("markTime(0); Promise.allSettled(contexts().map(it => it.resume()))")


def the_tab_is_frozen(tab):
    start_chime(tab)
    tab.evaluate("document.addEventListener('freeze', () => markTime(0.1))")
    for state in ["frozen", "active"]:
        tab.tell("Page.setWebLifecycleState", state=state)
        time.sleep(1)

    # It wakes up hidden, with no frames.
    tab.tell("Emulation.setFocusEmulationEnabled", enabled=True)


def the_player_leaves_and_comes_back(tab):
    start_chime(tab)
    listen_after(tab, "pagehide")
    tab.visit_pond("1")
    tab.evaluate("history.back()")
    assert becomes_true(lambda: tab.evaluate("location.search") == "?pond=6")

    # A page that's loaded afresh has the listener too, once it has loaded.
    assert becomes_true(lambda: tab.evaluate("!!window.hasSounded"))


def nothing_is_held_over(tab, cut_short):
    cut_short(tab)
    assert "6" in tab.evaluate("localStorage.progress"), "it didn't win"
    assert stays_silent(tab, 2), "the chime played late"
    tab.press("KeyN", "n")
    assert stays_silent(tab), "the chime played at the next key"
    a_wait_has_only_its_own_sound(tab)


for cut_short in [
    the_browser_takes_the_finger,
    the_next_tap_comes_at_once,
    a_script_presses_wait,
    sound_goes_off_and_on_under_the_finger,
    a_call_interrupts,
    the_tab_is_frozen,
    the_player_leaves_and_comes_back,
]:
    print(cut_short.__name__)
    with pond_6_one_beat_from_winning() as tab:
        nothing_is_held_over(tab, cut_short)
