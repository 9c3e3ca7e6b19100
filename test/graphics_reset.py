#!/usr/bin/env python3
"""A browser wipes every canvas when its graphics restart, as they may after a device has slept."""

import base64
import time

from support.chromium import becomes_true, open_pond, skip

# These keep the canvases on a GPU, as most devices do, even on a machine that has none.
WITH_GPU = ["--enable-gpu", "--use-angle=swiftshader", "--ignore-gpu-blocklist"]

# Chromium's first painting on a restored canvas can be 3 in 255 away from the same calls made again.
ROUNDING = 4


def reset_graphics(tab, is_hidden=False):
    tab.evaluate(
        """window.isRestored = false
        document.querySelector('canvas').oncontextrestored = () => isRestored = true"""
    )
    if is_hidden:
        tab.tell_browser("Target.createTarget", url="about:blank")
        assert becomes_true(lambda: tab.evaluate("document.hidden")), "the tab wasn't hidden"
    tab.tell_browser("Browser.crashGpuProcess")
    if is_hidden:
        time.sleep(2)
        tab.tell("Page.bringToFront")
    if not becomes_true(lambda: tab.evaluate("isRestored")):
        skip("this Chromium's canvases outlast its graphics")


def color_of_stone(tab):
    """The color at the middle of the fourth pond's upper stone."""
    return tab.evaluate(
        """{
          const canvas = document.querySelector('canvas'), box = canvas.getBoundingClientRect()
          const square = document.querySelector('#square-4-1').getBoundingClientRect()
          const x = square.x + square.width / 2 - box.x, y = square.y + square.height / 2 - box.y
          const scale = canvas.width / box.width
          const pen = new OffscreenCanvas(1, 1).getContext('2d')
          pen.drawImage(canvas, -x * scale, -y * scale)
          Array.from(pen.getImageData(0, 0, 1, 1).data.slice(0, 3))
        }"""
    )


def hold_still(tab):
    motion = {"name": "prefers-reduced-motion", "value": "reduce"}
    tab.tell("Emulation.setEmulatedMedia", features=[motion])
    for _ in range(10):
        tab.evaluate("new Promise(requestAnimationFrame)")


def repaint_at_size(tab, width, height):
    def canvas_width():
        return tab.evaluate("document.querySelector('canvas').width")

    before = canvas_width()
    tab.resize(width, height)
    assert becomes_true(lambda: canvas_width() != before), "the canvas kept its size"


def pixels(tab):
    """The canvas's red, green, blue and opacity, a byte for each."""
    encoded = tab.evaluate(
        """{
          const canvas = document.querySelector('canvas'), { width, height } = canvas
          const pen = new OffscreenCanvas(width, height).getContext('2d')
          pen.drawImage(canvas, 0, 0)
          const bytes = pen.getImageData(0, 0, width, height).data
          btoa(Array.from(bytes, byte => String.fromCharCode(byte)).join(''))
        }"""
    )
    return base64.b64decode(encoded)


def difference(first, second):
    return max(abs(a - b) for a, b in zip(first, second, strict=True))


def expect_whole_picture(is_moving, is_hidden):
    """After a reset, the canvas shows just what it does when it's painted from nothing."""
    with open_pond("14", WITH_GPU) as tab:
        repaint_at_size(tab, 900, 300)
        if not is_moving:
            hold_still(tab)
        reset_graphics(tab, is_hidden)
        hold_still(tab)
        after_reset = pixels(tab)
        repaint_at_size(tab, 900, 350)
        repaint_at_size(tab, 900, 300)
        error = difference(after_reset, pixels(tab))
        assert error <= ROUNDING, f"a color is out by {error}, with {is_moving=} {is_hidden=}"


def expect_stone_to_come_back():
    with open_pond("4", WITH_GPU) as tab:
        stone = color_of_stone(tab)
        reset_graphics(tab)
        assert becomes_true(lambda: difference(color_of_stone(tab), stone) <= ROUNDING), "no stone"


for is_moving in [False, True]:
    for is_hidden in [False, True]:
        expect_whole_picture(is_moving, is_hidden)

expect_stone_to_come_back()
