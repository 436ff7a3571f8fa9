#!/usr/bin/env python3
"""Opens the built site in Chromium, and checks that reduced motion stills the whole page.

A page test can't see this, since nothing that CSS animates moves in its browser.
"""
import time

from browser import Tab, chromium

IS_DRAWN = "document.readyState == 'complete' && all('.machinery .rotor').length > 0"

# This counts the wheels that turn, and all that animates or eases.
COUNT = """
const running = document.getAnimations().filter(it => it.playState == "running");
const eases = it => getComputedStyle(it).transitionDuration.split(",").some(parseFloat);
({
  wheels: running.filter(it => it.effect.target.matches(".machinery .rotor")).length,
  animations: running.length,
  transitions: all("*").filter(eases).length,
})"""


def motion(reduces_motion):
    with chromium(reduces_motion) as browser:
        tab = Tab(browser)
        while not tab.run(IS_DRAWN):
            time.sleep(0.02)
        return tab.run(COUNT)


usual = motion(reduces_motion=False)
assert usual["wheels"] == 7 and usual["transitions"] > 0, usual
reduced = motion(reduces_motion=True)
assert reduced == {"wheels": 0, "animations": 0, "transitions": 0}, reduced
