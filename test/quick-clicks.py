#!/usr/bin/env python3
"""Clicks End and Undo quickly in Chromium, and checks which clicks count.

A page test can't do this, since it has no run of clicks that's longer or slower than a double one.
"""
from browser import Tab, chromium


def five_clicks_on_end(tab):
    tab.open_first_game(1834)
    tab.click("End ", 0, 0.35, 0.7, 1.05, 1.4)
    assert tab.date() == 1837, tab.date()
    tab.click("End ", 0, 0.1)
    assert tab.date() == 1838, tab.date()


with chromium() as browser:
    tab = Tab(browser)
    five_clicks_on_end(tab)
