#!/usr/bin/env python3
"""The site works in any folder of its host, and not just at the top."""

from support.chromium import open_pond

with open_pond("1") as tab:
    icon = "document.querySelector('link[rel=icon]').href"
    assert tab.evaluate(f"fetch({icon}).then(reply => reply.status)") == 200, "there's no icon"
