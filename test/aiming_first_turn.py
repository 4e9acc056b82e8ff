#!/usr/bin/env -S python3 -B
"""No aim moves the sheet on a first turn, by link."""
from chromium import run
from sweep import sweep_each_size


def aiming_never_moves_the_sheet_in_a_duel_by_link(browser):
    tab = browser.open_tab()
    tab.press("New duel", "By link", "Start")
    sweep_each_size(tab)


run(aiming_never_moves_the_sheet_in_a_duel_by_link)
