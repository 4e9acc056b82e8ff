#!/usr/bin/env -S python3 -B
"""Tabs that share a duel, on a real clock and in processes of their own."""
import time

from chromium import expect, run


def a_frozen_tab_takes_up_the_duel_that_another_has_finished(browser):
    tab = browser.open_tab()
    tab.edit(11, 4)
    tab.set_frozen(True)
    other = browser.open_tab()
    for turn, column in enumerate([1, 8, 15, 28], 1):
        expect(other.edits_made, 2 * turn)
        other.edit(column, 28)
    expect(lambda: len(other.texts(".history li")), 10)
    other.close()
    tab.set_frozen(False)
    time.sleep(3)  # Its computer would have edited by now.
    for later in tab, browser.open_tab():
        later.call("Page.bringToFront")
        expect(later.duel, "142 to 468, edits: 10")


run(a_frozen_tab_takes_up_the_duel_that_another_has_finished)
