#!/usr/bin/env python3
"""The letter keys work on any layout. A page test can't choose a key's position."""

from support.chromium import open_pond

ALT, CTRL, META = 1, 2, 4

# What each layout types on the keys that a US keyboard has letters on.
US = "qwertyuiopasdfghjklzxcvbnm"
NON_LATIN = {
    "Russian": "йцукенгшщзфывапролдячсмить",
    "Russian with Caps Lock": "ЙЦУКЕНГШЩЗФЫВАПРОЛДЯЧСМИТЬ",
    "Greek": ";ςερτυθιοπασδφγηξκλζχψωβνμ",
    "Hebrew": "/'קראטוןםפשדגכעיחלךזסבהנמצ",
    "Arabic": "ضصثقفغعهخحشسيبلاتنمئءؤرﻻىة",
    "Georgian": "ქწერტყუიოპასდფგჰჯკლზხცვბნმ",
    "Thai": "ๆไำพะัีรนยฟหกดเ้่าสผปแอิืท",
}
LATIN = {
    "German": "qwertzuiopasdfghjklyxcvbnm",
    "Dvorak": "',.pyfgcrlaoeuidhtn;qjkxbm",
    "Turkish F": "fgğıodrnhpuieaütkmljövcçzs",
    "Bépo": "bépoè^vdljauie,ctsràyx.k'q",
}


def listed_letters(tab):
    """The letters in the help's list of keys, so that one that's added later is tried too."""
    tab.click("[aria-label='How to play']", "dialog h2")
    caps = tab.evaluate("Array.from(document.querySelectorAll('kbd'), it => it.textContent)")
    tab.click("[aria-label=Close]")
    return sorted({cap.lower() for cap in caps if len(cap) == 1})


def screen(tab):
    return tab.evaluate(
        """document.querySelector('main').innerText
          + document.querySelector('[aria-pressed=true]')?.textContent"""
    )


def effect(tab, is_won, position, key, modifiers=0):
    """What a key leaves on the screen, in the second pond, or None if it changes nothing."""
    if tab.evaluate("location.search") != "?pond=2":
        tab.visit_pond("2")
    tab.press("KeyR", "r")
    for _ in range(5):
        tab.press("Space", " ")
    tab.press("KeyZ", "z")
    tab.evaluate("document.querySelector('.wave').click()")
    if is_won:
        tab.evaluate("document.querySelector('#square-1-1').click()")
    before = screen(tab)
    tab.press(f"Key{position.upper()}", key, modifiers)
    after = screen(tab)
    return None if after == before else after


def try_letter(tab, letter):
    is_won = effect(tab, False, letter, letter) is None
    usual = effect(tab, is_won, letter, letter)
    assert usual, f"{letter} does nothing on a US keyboard"

    for name, layout in NON_LATIN.items():
        key = dict(zip(US, layout, strict=True))[letter]
        assert effect(tab, is_won, letter, key) == usual, f"{name}: {key} isn't taken for {letter}"

    for name, layout in LATIN.items():
        position = dict(zip(layout, US, strict=True)).get(letter)
        if position:
            assert effect(tab, is_won, position, letter) == usual, f"{name}: {letter} is ignored"
        key = layout[US.index(letter)]
        if key not in US:
            assert effect(tab, is_won, letter, key) is None, f"{name}: {key} is taken for {letter}"

    for modifier in [ALT, CTRL, META]:
        key = NON_LATIN["Russian"][US.index(letter)]
        assert effect(tab, is_won, letter, key, modifier) is None, f"{modifier=} with {key} is taken"


def every_letter_works_on_every_layout(tab):
    letters = listed_letters(tab)
    assert set(letters) >= set("xzyrhn"), f"the help lists {letters}"
    for letter in letters:
        try_letter(tab, letter)


def the_layout_may_change_between_keys(tab):
    tab.click(".wait", ".wait", ".wait")
    presses = [("KeyZ", "я", 2), ("KeyZ", "y", 3), ("KeyY", "z", 2), ("KeyR", "к", 0), ("KeyY", "н", 1)]
    for code, key, expected in presses:
        tab.press(code, key)
        assert tab.beat() == expected, f"{code} typing {key} left beat {tab.beat()}, not {expected}"


def the_letters_work_on_the_timeline(tab):
    tab.click(".wait", "#square-1-1")
    tab.evaluate("document.querySelector('[role=slider]').focus()")
    for code, key, expected in [("Home", "Home", 0), ("KeyY", "н", 1), ("KeyZ", "y", 2)]:
        tab.press(code, key)
        assert tab.beat() == expected, f"on the timeline, {code} typing {key} left beat {tab.beat()}"


for pond, check in [
    ("2", every_letter_works_on_every_layout),
    ("3", the_layout_may_change_between_keys),
    ("4", the_letters_work_on_the_timeline),
]:
    with open_pond(pond) as tab:
        check(tab)
