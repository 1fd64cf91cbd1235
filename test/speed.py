#!/usr/bin/env python3
"""Times the help in the built site, since the page tests' clock is simulated."""
import time

from chromium import run_checks


def check_suggestions(tab):
    """Takes each question's suggestion while all 1,536 policies fit."""
    tab.open_case(8)
    for question in range(1, 8):
        tab.on(f"[role=tab]:nth-of-type({question})", "click()")
        tab.picture()
        start = time.monotonic()
        tab.on("[aria-label='Suggest an experiment']", "click()")
        tab.run("new Promise(requestAnimationFrame)")
        seconds = time.monotonic() - start
        assert tab.run("document.querySelector('.help-kind p').textContent").startswith("Staged")
        assert seconds < 1, f"the suggestion for question {question} took {seconds:.2f} s"


run_checks(check_suggestions)
