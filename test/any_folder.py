#!/usr/bin/env python3
"""The site works in any folder of its host, and not just at the top."""

from support.chromium import FOLDER, becomes_true, open_pond


def addresses_used(tab):
    """The page's own address, and each one that it names or has loaded."""
    return tab.evaluate(
        """[
          location.href,
          ...Array.from(document.querySelectorAll('[href], [src]'), it => it.href ?? it.src),
          ...performance.getEntriesByType('resource').map(it => it.name),
        ]"""
    )


with open_pond("1") as tab:
    assert tab.evaluate("!!document.querySelector('link[rel=icon]')"), "there's no icon"

    tab.evaluate("document.querySelector('.menu button').click()")
    assert becomes_true(lambda: tab.evaluate("!!document.querySelector('.tile')"))
    tab.evaluate("document.querySelectorAll('.tile')[1].click()")
    assert becomes_true(lambda: tab.evaluate("location.href").endswith(f"{FOLDER}?pond=2"))

    for address in addresses_used(tab):
        status = tab.evaluate(f"fetch({address!r}).then(reply => reply.status)")
        assert status == 200, f"{address} gave {status}"
