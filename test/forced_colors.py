#!/usr/bin/env python3
"""The controls are plain in a high contrast theme. A page test can't force colors."""

from support.chromium import CREST, TROUGH, open_pond
from support.seeing import contrast, look, shades

# The least contrast that WCAG asks of words, and of shapes.
WORDS, SHAPES = 4.5, 3

# Each word and drawing in front of the player, but for those on a disabled button.
EVERYTHING = """{
  const found = []
  const top = document.querySelector('dialog') ?? document.querySelector('main')
  for (const element of top.querySelectorAll(':not(:disabled, :disabled *, .sr-only)')) {
    if (element.matches('svg')) {
      found.push([false, element.parentNode.textContent, element.getBoundingClientRect().toJSON()])
    }
    for (const node of element.childNodes) {
      if (node.nodeType != Node.TEXT_NODE || !/\\w/.test(node.data)) continue
      const range = new Range()
      range.selectNode(node)
      for (const box of range.getClientRects()) found.push([true, node.data, box.toJSON()])
    }
  }
  found
}"""


def middle(box):
    return box["x"] + box["width"] / 2, box["y"] + box["height"] / 2


def the_timeline_is_plain(tab):
    look(tab)
    track = tab.box(".track")
    _, line = middle(track)
    paper = shades(tab, track["right"] - 5, line + 12)

    def is_inked(beat, below_line, slack=0):
        x = track["x"] + track["width"] * beat / 16
        pixels = shades(tab, x - slack, line + below_line, 2 * slack + 1)
        return contrast(pixels + paper) >= SHAPES

    for beat in range(17):
        assert is_inked(beat, -3, slack=1), f"there's no tick at {beat}"
    for beat in range(16):
        assert is_inked(beat + 0.5, 0, slack=2), f"there's no track after {beat}"
        assert not is_inked(beat + 0.5, -4), f"the ticks run together after {beat}"
    thumbs = [beat for beat in range(17) if is_inked(beat + 0.2, -3)]
    assert thumbs == [3], f"the thumb is at {thumbs}"

    for wave, beat, is_solid in [("trough", 1, True), ("crest", 4, False)]:
        _, y = middle(tab.box(f".mark.{wave}"))
        assert is_inked(beat, y - line, slack=7), f"there's no mark at {beat}"
        assert is_inked(beat, y - line) == is_solid, f"the mark at {beat} is filled wrongly"


def the_chosen_wave_is_plain(tab):
    for chosen in [CREST, TROUGH]:
        tab.click(chosen)
        look(tab)
        faces = []
        for button in [CREST, TROUGH]:
            box = tab.box(button)
            x, y = middle(box)
            assert contrast(shades(tab, x, y - 8, 30, 16)) >= WORDS, f"{button} can't be read"
            faces += shades(tab, x, box["y"] + 5)
        assert contrast(faces) >= SHAPES, f"it isn't plain that {chosen} is chosen"


def faint_things(tab):
    look(tab)
    things = tab.evaluate(EVERYTHING)
    assert len(things) > 10, "there's hardly anything on the screen"
    return [
        f"{'the words' if is_text else 'the drawing beside'} {words!r}"
        for is_text, words, box in things
        if contrast(shades(tab, box["x"], box["y"], box["width"], box["height"]))
        < (WORDS if is_text else SHAPES)
    ]


def every_word_and_drawing_is_plain(tab):
    """This finds them on the page, so one that's added later is tried too."""
    tab.visit_pond("1")
    faint = faint_things(tab)
    tab.still_first_pond()
    faint += faint_things(tab)
    for opener in [".menu button", "[aria-label='How to play']"]:
        tab.click(opener, "dialog h2")
        faint += faint_things(tab)
        tab.tell("Input.dispatchKeyEvent", type="rawKeyDown", key="Escape", windowsVirtualKeyCode=27)
    assert not faint, f"these are too faint: {faint}"


def the_focus_is_plain_on_the_pond(tab):
    """It's tried on the bank, where the canvas paints no ring of its own."""
    for key in ["ArrowUp", "ArrowUp", "ArrowLeft", "ArrowLeft"]:
        tab.press(key, key)
    look(tab)
    box = tab.box(".squares :focus")
    x, _ = middle(box)
    assert contrast(shades(tab, x, box["top"] - 4, 1, 6)) >= SHAPES, "its ring can't be seen"


for theme in ["light", "dark"]:
    with open_pond("4") as tab:
        print(theme)
        media = {"forced-colors": "active", "prefers-color-scheme": theme}
        features = [{"name": name, "value": value} for name, value in media.items()]
        tab.tell("Emulation.setEmulatedMedia", features=features)
        tab.resize(1280, 1000)

        tab.click(".wait", "#square-1-1", ".wait", ".wait", CREST, "#square-4-3")
        tab.choose_beat(3)
        assert tab.figures() == [8, 1, 3, 3], f"the figures are {tab.figures()}"
        assert "Beat 3 of 16" in tab.evaluate("document.querySelector('.timeline').innerText")
        the_timeline_is_plain(tab)
        the_chosen_wave_is_plain(tab)
        the_focus_is_plain_on_the_pond(tab)
        every_word_and_drawing_is_plain(tab)
