#!/usr/bin/env python3
"""Tries the clicks that a page test can't make, in the built site."""
import sys, time

from chromium import run_checks

SOLVED = {"staged": {"passengers": []}, "is_solved": True}


def check_bare_click(tab):
    """Moves on by a click that no press led up to, as a screen reader's may be."""
    tab.resize(390, 760)
    tab.store("dossier/1", SOLVED)
    tab.open_case(1)
    tab.on("#read-policy", "focus()")
    tab.on("#read-policy", "click()")
    tab.on("dialog a", "click()")
    tab.on("[aria-current=page][href='?case=2']", "tagName")
    for _ in range(100):
        if tab.run("scrollY == 0 && document.activeElement.matches('h1')"):
            return
        time.sleep(0.05)
    sys.exit("a bare click on Next building didn't end at the building's name")


run_checks(check_bare_click)
