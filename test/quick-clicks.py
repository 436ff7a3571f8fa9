#!/usr/bin/env python3
"""Clicks End and Undo quickly in Chromium, and checks which clicks count.

A page test can't do this, since it has no run of clicks that's longer or slower than a double one.
"""
import itertools
import random

from browser import Tab, chromium


def five_clicks_on_end(tab):
    tab.open_first_game(1834)
    tab.click("End ", 0, 0.35, 0.7, 1.05, 1.4)
    assert tab.date() == 1837, tab.date()
    tab.click("End ", 0, 0.1)
    assert tab.date() == 1838, tab.date()


def years_ended(tab, times, by_touch):
    tab.open_first_game(1830)
    tab.click("End ", *times, by_touch=by_touch)
    return tab.date() - 1830


def moves_undone(tab, times, by_touch):
    """Each move lowers the dam a foot, from six to one."""
    tab.open_first_game(1830)
    for feet in [5, 4, 3, 2, 1]:
        tab.draw_dam(feet)
        tab.press("Build it")
    tab.click("Undo", *times, by_touch=by_touch)
    return int(tab.run("control('Height of the dam').value")) - 1


def a_run_counts_a_click_each_half_second(tab, gaps, by_touch=False):
    """The gaps between the clicks are in milliseconds."""
    times = [0, *itertools.accumulate(gaps)]
    counted = [0]
    for at in times:
        if at >= counted[-1] + 500:
            counted.append(at)
    for outcome in [years_ended, moves_undone]:
        found = outcome(tab, [at / 1000 for at in times], by_touch)
        assert found == len(counted), (outcome.__name__, times, found, len(counted))


with chromium() as browser:
    tab = Tab(browser)
    five_clicks_on_end(tab)
    rng = random.Random(1)
    drawn = [[rng.randrange(20, 450, 20) for _ in range(rng.randrange(2, 8))] for _ in range(3)]
    for gaps in [[], [495], [500], [250, 250, 250, 245], *drawn]:
        a_run_counts_a_click_each_half_second(tab, gaps)

    # Chromium numbers a finger's taps 1, 2, 3, and then starts again.
    for gaps in [[120] * 6, [300] * 6]:
        a_run_counts_a_click_each_half_second(tab, gaps, by_touch=True)
