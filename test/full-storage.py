#!/usr/bin/env python3
"""Fills Chromium's storage for the built site, and checks that what was saved survives.

A page test can't see this. Its full storage refuses every save, but Chromium's refuses only those
that need more room, so it can take one part of a save and refuse another.
"""
import random
import time

from browser import Tab, chromium


def fill_storage(tab):
    tab.run("""localStorage.bulk = "x".repeat(5_000_000);
      let size = 0;
      for (let step = 1 << 23; step >= 1; step /= 2) {
        try { localStorage.filler = "x".repeat(size + step); size += step } catch {}
      }""")


def says_unsaved(tab):
    return "couldn't be saved" in tab.run("document.body.innerText")


def plans(tab):
    """Each site that has a plan, with its dam, wheel, works, sluice and marks."""
    found = {}
    for site in tab.texts(".plate:has(.has-plan) b"):
        tab.press(site)

        # A letter hides the drawing board.
        found[site] = tab.run("""[control("Height of the dam")?.value,
          ...all(".choice[aria-pressed=true]").map(it => it.dataset.choice),
          ...all(".dam :checked").map(it => it.ariaLabel ?? "Pond")]""")
    return found


def a_year_that_cannot_be_saved(tab):
    tab.open_first_game(1831)
    tab.draw_dam(12)
    tab.press("Clear Middle Ford")
    fill_storage(tab)
    tab.press("End 1831")
    assert tab.date() == 1832 and says_unsaved(tab)
    tab.reload()
    assert tab.date() == 1831
    assert plans(tab) == {"Heron Bend": ["12", "Undershot", "Gristmill", "Clear Middle Ford"]}


def a_build_that_cannot_be_saved(tab):
    tab.open_first_game(1831)
    tab.press("Breast")
    fill_storage(tab)
    tab.press("Build it")
    assert plans(tab) == {} and says_unsaved(tab)
    tab.reload()
    assert tab.texts("#cash") == ["$1,741"]
    assert plans(tab) == {"Heron Bend": ["6", "Breast", "Gristmill"]}
    tab.press("Discard")
    assert tab.texts(".choice[aria-pressed=true] b") == ["Undershot", "Gristmill"]


def on_show(tab):
    return {"game": tab.texts("header dd, .card-panel td, .gazette li"), "plans": plans(tab)}


def after_a_reload(tab, visitor):
    """What a reload would show. Chromium takes a moment to pass one tab's saves on to another."""
    saves = "[localStorage.campaign, localStorage.plans]"
    while visitor.run(saves) != tab.run(saves):
        time.sleep(0.02)
    visitor.reload()
    return on_show(visitor)


# The presses for each way to change the game or its plans.
DEEDS = [
    ["End "],
    ["Undo"],
    ["Heron Bend", "Carry out the plan"],
    ["Otter Leap", "Buy Thayer out"],
    ["Heron Bend", "Pull it down"],
    ["New game", "Begin"],
    ["Heron Bend", "Discard"],
    ["Heron Bend", "Clear Middle Ford"],
    ["Alder Fork", "Draw a plan here"],
    ["Heron Bend", "Overshot"],
]
ANSWERS = [["Refuse"], ["Agree"]]


def with_a_move_to_undo(tab):
    """You're rich, and your plans mark a rival's mill and your own."""
    tab.open_first_game(1831)
    tab.run("""localStorage.campaign = localStorage.campaign.replace("[1741,", "[99999,")""")
    tab.reload()
    tab.draw_dam(7)
    tab.press("Clear Middle Ford", "Long Meadow", "Buy the site and build")
    tab.draw_dam(12)
    tab.press("Clear Heron Bend")


def on_a_first_visit(tab):
    """Only a plan has been saved, so there's no room even for a new game."""
    tab.open_first_game(1830)
    tab.draw_dam(7)


def with_a_letter(tab):
    """It asks for a mill that you've marked."""
    tab.open_first_game(1840)
    tab.press("Two Waters", "Draw a plan here")
    tab.draw_dam(12)
    tab.press("Clear Heron Bend", "End 1840")


def attempt(tab, deed):
    for label in deed:
        if not tab.can_press(label):
            return False
        tab.press(label)
    return True


def a_reload_gives_what_was_last_saved(tab, visitor, first_deed, rng):
    """After a deed with the storage full come others at random, and then some with room again."""
    fill_storage(tab)
    saved = after_a_reload(tab, visitor)
    done = []
    for is_full in [True, True, True, False]:
        if not is_full:
            tab.run("localStorage.removeItem('bulk')")
        before, plans_text = on_show(tab), tab.run("localStorage.plans")
        for deed in rng.sample(DEEDS + ANSWERS, len(DEEDS + ANSWERS)) if done else [first_deed]:
            if attempt(tab, deed) and on_show(tab) != before:
                break
        else:
            assert False, ("nothing could be done", done)
        done.append(deed)
        shown, reloaded = on_show(tab), after_a_reload(tab, visitor)
        if not is_full:
            assert reloaded == shown, (done, reloaded, shown)
        elif reloaded["game"] != shown["game"]:
            assert reloaded == saved, (done, reloaded, saved)
        else:
            assert reloaded == shown or tab.run("localStorage.plans") == plans_text, (done, reloaded, shown)
        saved = reloaded


with chromium() as browser:
    tab = Tab(browser)
    a_year_that_cannot_be_saved(tab)
    a_build_that_cannot_be_saved(tab)
    visitor, rng = Tab(browser), random.Random(1)
    for start, first_deeds in [
        (with_a_move_to_undo, DEEDS),
        (on_a_first_visit, [["New game", "Begin"]]),
        (with_a_letter, ANSWERS),
    ]:
        for deed in first_deeds:
            start(tab)
            a_reload_gives_what_was_last_saved(tab, visitor, deed, rng)
