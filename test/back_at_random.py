#!/usr/bin/env -S python3 -B
"""Whatever a tab's pages and other tabs have done, Back and Forward show what a reload would."""
import random

from chromium import expect, run

PAGES = 3


def play(tab, rng):
    tab.press("Duel")
    if rng.random() < 0.4:
        tab.press("New duel", rng.choice(["Cottage", "Cat"]), "A friend", "Start")
    for _ in range(rng.randrange(3)):
        tab.edit(rng.randrange(1, 29, 2), rng.choice([1, 28]))
        tab.read("document.querySelector('dialog .danger')?.click()")


def draw(tab, rng):
    tab.press("Draw")
    for deed in rng.choices(["stroke", "stroke", "Clear", "Undo", "Redo"], k=rng.randrange(4)):
        if deed == "stroke":
            row = rng.randrange(8, 20)
            tab.drag((1, row), (28, row))
        else:
            tab.press(deed)


def duel(tab):
    tab.press("Duel")
    return tab.duel(), tab.texts(".player h2, .turn p")


def steps(tab):
    """The drawing, and each one that Undo and Redo bring back. It ends where it began."""
    tab.press("Draw")
    seen = [tab.balance()]
    for there, back in ("Undo", "Redo"), ("Redo", "Undo"):
        count = 0
        while there not in tab.texts("button:disabled"):
            tab.press(there)
            seen.append(f"{there}: {tab.balance()}")
            count += 1
        tab.press(*[back] * count)
    return seen


def wander(browser, rng, use, sight):
    tab = browser.open_tab()
    tab.press("New duel", "A friend", "Start")
    for page in range(1, PAGES):
        use(tab, rng)
        tab.visit(f"?page={page}")

    # The last page isn't the site's, so there the tab hears nothing of what another one does.
    tab.leave()
    page = PAGES
    for _ in range(7):
        if page < PAGES:
            use(tab, rng)
        if page == PAGES or rng.random() < 0.3:
            other = browser.open_tab()
            use(other, rng)
            other.close()

        twin = tab.twin()
        due = sight(twin)
        twin.close()
        goal = rng.choice([other for other in range(PAGES + 1) if other != page])
        tab.go(goal - page)
        page = goal
        if page < PAGES:
            expect(lambda: sight(tab), due)


def test_with(seed, use, sight):
    def test(browser):
        wander(browser, random.Random(seed), use, sight)

    test.__name__ = f"{use.__name__}, seed {seed}"
    return test


run(*(test_with(seed, *kind) for kind in [(play, duel), (draw, steps)] for seed in range(3)))
