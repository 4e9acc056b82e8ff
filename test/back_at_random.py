#!/usr/bin/env -S python3 -B
"""Whatever a tab's pages and other tabs have done, Back and Forward show what a reload would."""
import random

from chromium import expect, run

PAGES = 3


def play(tab, rng):
    tab.press("Duel")
    if rng.random() < 0.4:
        tab.press("New duel", rng.choice(["Cottage", "Cat"]), "A friend", "Start")
    for _ in range(rng.randrange(3)):
        tab.edit(rng.randrange(1, 29, 2), rng.choice([1, 28]))
        tab.read("document.querySelector('dialog .danger')?.click()")


def sight(tab):
    tab.press("Duel")
    return tab.duel(), tab.texts(".player h2, .turn p")


def wander(browser, rng):
    tab = browser.open_tab()
    tab.press("New duel", "A friend", "Start")
    for page in range(1, PAGES):
        play(tab, rng)
        tab.visit(f"?page={page}")

    # The last page isn't the site's, so there the tab hears nothing of what another one does.
    tab.leave()
    page = PAGES
    for _ in range(7):
        if page < PAGES:
            play(tab, rng)
        if page == PAGES or rng.random() < 0.3:
            other = browser.open_tab()
            play(other, rng)
            other.close()

        twin = tab.twin()
        due = sight(twin)
        twin.close()
        goal = rng.choice([other for other in range(PAGES + 1) if other != page])
        tab.go(goal - page)
        page = goal
        if page < PAGES:
            expect(lambda: sight(tab), due)


def test_with(seed):
    def test(browser):
        wander(browser, random.Random(seed))

    test.__name__ = f"seed {seed}"
    return test


run(*map(test_with, range(3)))
