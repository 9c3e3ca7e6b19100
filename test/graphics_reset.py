#!/usr/bin/env python3
"""A browser wipes every canvas when its graphics restart, as they may after a device has slept."""

from support.chromium import becomes_true, open_pond, skip

# These keep the canvases on a GPU, as most devices do, even on a machine that has none.
WITH_GPU = ["--enable-gpu", "--use-angle=swiftshader", "--ignore-gpu-blocklist"]


def reset_graphics(tab):
    tab.evaluate(
        """window.isRestored = false
        document.querySelector('canvas').oncontextrestored = () => isRestored = true"""
    )
    tab.tell_browser("Browser.crashGpuProcess")
    if not becomes_true(lambda: tab.evaluate("isRestored")):
        skip("this Chromium's canvases outlast its graphics")


def color_of_stone(tab):
    """The color at the middle of the fourth pond's upper stone."""
    return tab.evaluate(
        """{
          const canvas = document.querySelector('canvas'), box = canvas.getBoundingClientRect()
          const square = document.querySelector('#square-4-1').getBoundingClientRect()
          const x = square.x + square.width / 2 - box.x, y = square.y + square.height / 2 - box.y
          const scale = canvas.width / box.width
          const pen = new OffscreenCanvas(1, 1).getContext('2d')
          pen.drawImage(canvas, -x * scale, -y * scale)
          Array.from(pen.getImageData(0, 0, 1, 1).data.slice(0, 3))
        }"""
    )


with open_pond("4", WITH_GPU) as tab:
    stone = color_of_stone(tab)
    reset_graphics(tab)
    assert becomes_true(lambda: color_of_stone(tab) == stone), "the stone is gone after a reset"
