#!/usr/bin/env python3
"""Tries the clicks that a page test can't make, in the built site."""
import json, sys, time

from chromium import run_checks

SOLVED = {"staged": {"passengers": []}, "is_solved": True}
CTRL = 2  # Its bit among an event's modifiers.


def box(tab, selector):
    element = f"document.querySelector({json.dumps(selector)})"
    return [tab.run(f"{element}.getBoundingClientRect().{side}")
            for side in ("x", "y", "width", "height")]


def middle(tab, selector):
    left, top, width, height = box(tab, selector)
    return left + width / 2, top + height / 2


def drag(tab, start, end, button="left", modifiers=0):
    for kind, (x, y), held in (("mouseMoved", start, "none"), ("mousePressed", start, button),
                               ("mouseMoved", end, button), ("mouseReleased", end, button)):
        tab.call("Input.dispatchMouseEvent", type=kind, x=x, y=y, button=held, clickCount=1,
                 modifiers=modifiers)


def check_bare_click(tab):
    """Moves on by a click that no press led up to, as a screen reader's may be."""
    tab.resize(390, 760)
    tab.store("dossier/1", SOLVED)
    tab.open_case(1)
    tab.on("#read-policy", "focus()")
    tab.on("#read-policy", "click()")
    tab.on("dialog a", "click()")
    tab.on("[aria-current=page][href='?case=2']", "tagName")
    for _ in range(100):
        if tab.run("scrollY == 0 && document.activeElement.matches('h1')"):
            return
        time.sleep(0.05)
    sys.exit("a bare click on Next building didn't end at the building's name")


def check_ctrl_click(tab):
    """With Ctrl held, "Next building" opens in another tab, and this one stays as it is."""
    for number in (3, 4):
        tab.store(f"dossier/{number}", SOLVED)
    tab.open_case(3)
    tab.on("#read-policy", "click()")
    tab.on("dialog a", "scrollIntoView()")
    link = middle(tab, "dialog a")
    drag(tab, link, link, modifiers=CTRL)
    while not any(other["url"] == f"{tab.site}?case=5"
                  for other in tab.call("Target.getTargets")["targetInfos"]):
        time.sleep(0.05)
    assert tab.run("location.search") == "?case=3"
    assert "Declassified" in tab.run("document.querySelector('dialog[open]').textContent")


def check_middle_button(tab):
    """Drags Dot's badge, and then from an empty dot. Only the main button does anything."""
    def staged():
        tab.run("new Promise(requestAnimationFrame)")
        return tab.run("[...document.querySelectorAll('[aria-label=Passengers] select')]"
                       ".map(field => field.value).join(' ')")

    def cell(tick, floor):
        left, top, _, _ = box(tab, "#timeline svg")
        return left + 37 + 30 * tick, top + 400 - 48 * floor

    tab.open_case(1)
    for button, expected in (("middle", "0 1 5 2 7 2 5 3 7"), ("left", "0 1 5 2 7 2 8 2 7 9 4 6")):
        drag(tab, cell(5, 3), cell(8, 2), button)
        drag(tab, cell(9, 4), cell(9, 6), button)
        assert staged() == expected, f"the {button} button left {staged()}"


run_checks(check_bare_click, check_middle_button, check_ctrl_click)
