"""A phone that the browser hasn't yet allowed any sound."""

import contextlib

from support.chromium import open_pond
from support.listening import sounds, start_listening, stays_silent


@contextlib.contextmanager
def pond_6_one_beat_from_winning():
    """Gives a phone's new tab, which the browser allows no sound until a finger has lifted."""
    with open_pond("6") as first:
        first.click(".wait", ".wait", ".wait", "#square-2-2")
        tab = first.open_another()
        tab.tell("Page.bringToFront")
        tab.become_phone()
        start_listening(tab)
        assert tab.figures() == [2, 1, 1, 4], f"the game came back as {tab.figures()}"
        assert not tab.evaluate("navigator.userActivation.hasBeenActive"), "sound is already allowed"
        yield tab


def a_wait_has_only_its_own_sound(tab):
    tab.evaluate("markTime(0)")
    tab.tap(".wait")
    assert sounds(tab), "the wait made no sound"
    tab.evaluate("markTime(0.6)")
    assert stays_silent(tab, 2), "an earlier sound played at the wait"
