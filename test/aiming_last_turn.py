#!/usr/bin/env -S python3 -B
"""No aim moves the sheet on the last turn."""
from chromium import expect, run
from sweep import sweep_each_size


def aiming_never_moves_the_sheet_on_the_last_turn(browser):
    tab = browser.open_tab()
    tab.press("New duel", "A friend", "Start")
    for column in range(1, 19, 2):
        tab.edit(column, 28)
    expect(lambda: tab.texts(".turn h2"), ["Blue's last turn"])
    sweep_each_size(tab)


run(aiming_never_moves_the_sheet_on_the_last_turn)
