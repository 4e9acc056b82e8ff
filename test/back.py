#!/usr/bin/env -S python3 -B
"""Back and Forward, in a browser that keeps each page as it was left."""
from chromium import Browser, expect, run

COPY_PICTURE = "Copy a link to this picture"


def back_keeps_the_edits_that_a_later_page_made(browser):
    tab = browser.open_tab()
    tab.press("New duel", "A friend", "Start")
    link = tab.copy_link(COPY_PICTURE)
    tab.edit(11, 4)
    tab.visit(link)
    tab.press("Cancel")
    tab.edit(7, 17)
    tab.edit(13, 13)
    tab.go(-1)
    expect(tab.duel, "294 to 145, edits: 3")
    tab.edit(26, 6)
    for step in lambda: None, lambda: tab.go(1), tab.reload:
        step()
        expect(tab.duel, "294 to 172, edits: 4")
    expect(browser.open_tab().duel, "294 to 172, edits: 4")


def back_keeps_a_duel_that_was_played_on(browser):
    tab = browser.open_tab()
    tab.press("New duel", "By link", "Start")
    tab.edit(11, 4)
    tab.visit(tab.copy_link("Copy the link for Blue"))
    tab.press("Play on against the Inker")
    expect(tab.duel, "240 to 344, edits: 2")
    tab.edit(18, 21)
    expect(tab.duel, "240 to 344, edits: 4")
    tab.go(-1)
    tab.press("Duel")
    expect(tab.duel, "240 to 344, edits: 4")


def back_keeps_the_edits_of_a_duel_by_link(browser):
    tab = browser.open_tab()
    tab.press("New duel", "By link", "Start")
    tab.edit(11, 4)
    with Browser() as elsewhere:
        friend = elsewhere.open_tab()
        friend.visit(tab.copy_link("Copy the link for Blue"))
        friend.edit(7, 17)
        answer = friend.copy_link("Copy the link for Red")
    tab.visit(answer)
    tab.edit(13, 13)
    tab.go(-1)
    expect(tab.duel, "294 to 145, edits: 3")
    expect(lambda: tab.texts("[role=tab][aria-selected=true], .turn h2"), ["By link", "Waiting for Blue"])


def back_keeps_edits_that_there_was_no_room_to_save(browser):
    tab = browser.open_tab()
    tab.press("New duel", "A friend", "Start")
    tab.read("Storage.prototype.setItem = () => { throw new DOMException('', 'QuotaExceededError') }")
    tab.edit(11, 4)
    tab.visit("?page=2")
    tab.go(-1)
    tab.edit(7, 17)
    expect(tab.duel, "240 to 344, edits: 2")


def back_keeps_the_steps_of_undo(browser):
    tab = browser.open_tab()
    tab.visit(tab.copy_link(COPY_PICTURE))
    tab.press("Draw", "Clear")
    tab.drag((1, 11), (28, 11))
    expect(tab.balance, "Red 476, Blue 280")
    tab.press("Clear")
    for step in lambda: tab.go(-1), lambda: tab.go(1), lambda: (tab.go(-1), tab.reload()):
        step()
        tab.press("Draw")
        expect(tab.balance, "Red 490, Blue 294")
        tab.press("Undo")
        expect(tab.balance, "Red 476, Blue 280")
        tab.press("Redo")


run(
    back_keeps_the_edits_that_a_later_page_made,
    back_keeps_a_duel_that_was_played_on,
    back_keeps_the_edits_of_a_duel_by_link,
    back_keeps_edits_that_there_was_no_room_to_save,
    back_keeps_the_steps_of_undo,
)
