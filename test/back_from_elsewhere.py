#!/usr/bin/env python3
"""Back may wake a page that the browser has kept in memory, whose game has since moved on."""

from support.chromium import becomes_true, open_pond, skip

with open_pond("3") as tab:
    tab.click(".wait", ".wait")
    tab.evaluate("window.isFirstPage = true")
    history = tab.tell("Page.getNavigationHistory")
    first_page = history["entries"][history["currentIndex"]]

    tab.visit_pond("3&from=a-link")
    tab.click(".wait", ".wait", ".wait")
    assert tab.beat() == 5, f"the second page is at beat {tab.beat()}"

    tab.tell("Page.navigateToHistoryEntry", entryId=first_page["id"])
    if not becomes_true(lambda: tab.evaluate("!!window.isFirstPage")):
        skip("this Chromium loads the page afresh at Back")
    assert becomes_true(lambda: tab.beat() == 5), f"Back gave beat {tab.beat()}"
