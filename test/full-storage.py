#!/usr/bin/env python3
"""Fills Chromium's storage for the built site, and checks that what was saved survives.

A page test can't see this. Its full storage refuses every save, but Chromium's refuses only those
that need more room, so it can take one part of a save and refuse another.
"""
from browser import Tab, chromium


def fill_storage(tab):
    tab.run("""let size = 0;
      for (let step = 1 << 23; step >= 1; step /= 2) {
        try { localStorage.filler = "x".repeat(size + step); size += step } catch {}
      }""")


def says_unsaved(tab):
    return "couldn't be saved" in tab.run("document.body.innerText")


def plans(tab):
    """Each site that has a plan, with its dam, wheel, works, sluice and marks."""
    found = {}
    for site in tab.texts(".plate:has(.has-plan) b"):
        tab.press(site)
        found[site] = tab.run("""[control("Height of the dam").value,
          ...all(".choice[aria-pressed=true]").map(it => it.dataset.choice),
          ...all(".dam :checked").map(it => it.ariaLabel ?? "Pond")]""")
    return found


def a_year_that_cannot_be_saved(tab):
    tab.open_first_game(1831)
    tab.draw_dam(12)
    tab.press("Clear Middle Ford")
    fill_storage(tab)
    tab.press("End 1831")
    assert tab.date() == 1832 and says_unsaved(tab)
    tab.reload()
    assert tab.date() == 1831
    assert plans(tab) == {"Heron Bend": ["12", "Undershot", "Gristmill", "Clear Middle Ford"]}


def a_build_that_cannot_be_saved(tab):
    tab.open_first_game(1831)
    tab.press("Breast")
    fill_storage(tab)
    tab.press("Build it")
    assert plans(tab) == {} and says_unsaved(tab)
    tab.reload()
    assert tab.texts("#cash") == ["$1,741"]
    assert plans(tab) == {"Heron Bend": ["6", "Breast", "Gristmill"]}
    tab.press("Discard")
    assert tab.texts(".choice[aria-pressed=true] b") == ["Undershot", "Gristmill"]


with chromium() as browser:
    tab = Tab(browser)
    a_year_that_cannot_be_saved(tab)
    a_build_that_cannot_be_saved(tab)
