"""Listens to what a page sends to the loudspeaker, however the page makes it."""

import time

from support.chromium import becomes_true

# Each context's destination is replaced by an analyser. Times are on that context's own clock, so a
# busy machine can't make a sound seem later than it was.
TAP = """{
  const taps = new Map()
  const destination = Object.getOwnPropertyDescriptor(BaseAudioContext.prototype, 'destination').get
  Object.defineProperty(BaseAudioContext.prototype, 'destination', {
    get() {
      if (!taps.has(this)) {
        const analyser = new AnalyserNode(this, { fftSize: 32768 })
        analyser.connect(destination.call(this))
        taps.set(this, { analyser, lastSound: -Infinity, mark: 0 })
      }
      return taps.get(this).analyser
    },
  })

  const samples = new Float32Array(32768)
  function listen() {
    for (const [context, tap] of taps) {
      const now = context.currentTime
      tap.analyser.getFloatTimeDomainData(samples)
      const last = samples.findLastIndex(sample => Math.abs(sample) > 1e-5)
      if (last >= 0) tap.lastSound = now - (samples.length - last) / context.sampleRate
    }
  }
  setInterval(listen, 50)

  window.contexts = () => [...taps.keys()]
  window.markTime = delay => taps.forEach((tap, context) => tap.mark = context.currentTime + delay)
  window.hasSounded = () => (listen(), [...taps.values()].some(tap => tap.lastSound > tap.mark))
}"""


def start_listening(tab):
    tab.tell("Page.enable")
    tab.tell("Page.addScriptToEvaluateOnNewDocument", source=TAP)
    tab.evaluate(TAP)


def listen_after(tab, event):
    """Ignores all that sounds until a tenth of a second after the next such event."""
    options = "{ capture: true, once: true }"
    tab.evaluate(f"addEventListener({event!r}, () => markTime(0.1), {options})")


def sounds(tab):
    return becomes_true(lambda: tab.evaluate("hasSounded()"))


def stays_silent(tab, seconds=1):
    time.sleep(seconds)
    return not tab.evaluate("hasSounded()")
