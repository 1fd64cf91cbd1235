#!/usr/bin/env python3
"""Checks by pixels, in the built site, that what matters can be seen.

The page tests measure where shapes are, but can't see color or opacity. This takes a picture with
a shape and without it, and counts the pixels that clearly changed.
"""
import json

from chromium import run_checks

LEAST_CONTRAST = 32  # Of 255, in a pixel's red, green or blue.
LEAST_PIXELS = 40  # About a third of a passenger.

# At tick 7 Amber is open, Bea is out, Cal rides in Jade, Dot waits, and Eli hasn't turned up.
TRIPS = {"bea": (0, 1, 5), "cal": (2, 7, 2), "dot": (5, 3, 7), "eli": (11, 4, 1)}
DOSSIER = {
    "staged": {"passengers": [{"guest": guest, "trip": dict(zip(("tick", "from", "to"), trip))}
                              for guest, trip in TRIPS.items()]},
    "cards": [{"favorite": "amber"}, {"parking": "middle"}],
}

COUNT_CHANGES = """async (pictures, least) => {
  const [one, other] = await Promise.all(pictures.map(async picture => {
    const bytes = Uint8Array.from(atob(picture), letter => letter.charCodeAt(0))
    const bitmap = await createImageBitmap(new Blob([bytes]))
    const canvas = new OffscreenCanvas(bitmap.width, bitmap.height).getContext("2d")
    canvas.drawImage(bitmap, 0, 0)
    return canvas.getImageData(0, 0, bitmap.width, bitmap.height).data
  }))
  let count = 0
  for (let at = 0; at < one.length; at += 4)
    if ([0, 1, 2].some(color => Math.abs(one[at + color] - other[at + color]) >= least)) count++
  return count
}"""


def pixels_changed(tab, selector, change="style.display = 'none'", undo="style.display = ''"):
    tab.on(selector, "tagName")
    pictures = [tab.picture()]
    tab.on(selector, change)
    pictures.append(tab.picture())
    tab.on(selector, undo)
    return tab.run(f"({COUNT_CHANGES})({json.dumps(pictures)}, {LEAST_CONTRAST})")


def check_pixels(tab):
    def expect_seen(selector, *change):
        count = pixels_changed(tab, selector, *change)
        assert count >= LEAST_PIXELS, f"{selector} shows in only {count} pixels"

    tab.store("dossiers", [[1, DOSSIER]])
    tab.open_case(1)
    for _ in range(7):
        tab.on("[aria-label='Forward one tick']", "click()")

    for tower in ("#real", "#theory"):
        for shape in (".car-amber .cabin", ".car-jade .cabin", ".guest-bea path", ".guest-cal path",
                      ".guest-dot path"):
            expect_seen(f"{tower} {shape}")
        expect_seen(f"{tower} .car-amber .cab", "classList.remove('open')", "classList.add('open')")
        assert pixels_changed(tab, f"{tower} .guest-eli") == 0, f"Eli shows too soon in {tower}"

    expect_seen("#timeline .floor-numbers")

    tab.on("[aria-label='Your theory'] .primary", "click()")
    for lines in (".real", ".theory"):
        for car in (".car-amber", ".car-jade"):
            expect_seen(f"dialog {lines} {car} polyline")
    for shape in (".mark", ".pointer", ".legend .line", ".legend .band"):
        expect_seen(f"dialog {shape}")

    # The rejection has settled "Tied cars", which is the open question.
    tab.on("dialog footer button", "click()")
    tab.on("[aria-label='Cross out cards']", "click()")
    tab.on("[aria-label='Your theory']", "scrollIntoView()")
    for shape, state in ((".slot.settled", "settled"), (".habit.crossed", "crossed")):
        tab.on(shape, f"dataset.tried = '{state}'")
        expect_seen(f"[data-tried={state}]", f"classList.remove('{state}')",
                    f"classList.add('{state}')")


run_checks(check_pixels)
