"""Reads the colors that are really on the screen, however the page came by them."""

READ = """(async png => {
  const bytes = Uint8Array.from(atob(png), letter => letter.charCodeAt(0))
  const picture = await createImageBitmap(new Blob([bytes]))
  window.seen = new OffscreenCanvas(picture.width, picture.height).getContext('2d')
  seen.drawImage(picture, 0, 0)
})"""


def look(tab):
    """Takes the picture that `shades` reads, once the page has settled."""
    tab.evaluate("new Promise(requestAnimationFrame)")
    tab.evaluate("Promise.allSettled(document.getAnimations().map(it => it.finished))")
    tab.evaluate(f"{READ}({tab.tell('Page.captureScreenshot')['data']!r})")


def luminance(red, green, blue):
    def linear(value):
        return value / 3294.6 if value <= 10 else ((value / 255 + 0.055) / 1.055) ** 2.4

    return 0.2126 * linear(red) + 0.7152 * linear(green) + 0.0722 * linear(blue)


def shades(tab, x, y, width=1, height=1):
    """The luminance of each pixel in a rectangle."""
    area = ", ".join(str(round(number)) for number in [x, y, width, height])
    data = tab.evaluate(f"Array.from(seen.getImageData({area}).data)")
    return [luminance(*data[at : at + 3]) for at in range(0, len(data), 4)]


def contrast(shades):
    """WCAG's ratio of the lightest to the darkest, from 1 to 21."""
    return (max(shades) + 0.05) / (min(shades) + 0.05)
