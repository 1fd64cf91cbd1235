#!/usr/bin/env python3
"""Checks what the page tests can't, in the built site: what can be seen, and how long help takes.

The page tests measure where shapes are, but can't see color or opacity. This takes a picture with
a shape and without it, and counts the pixels that clearly changed. Their clock is simulated too, so
this times the suggestions. And their clicks always follow a press, so this tries one that doesn't.
"""
import functools, http.server, json, os, shutil, signal, subprocess, sys, tempfile, threading, time

LEAST_CONTRAST = 32  # Of 255, in a pixel's red, green or blue.
LEAST_PIXELS = 40  # About a third of a passenger.

# At tick 7 Amber is open, Bea is out, Cal rides in Jade, Dot waits, and Eli hasn't turned up.
TRIPS = {"bea": (0, 1, 5), "cal": (2, 7, 2), "dot": (5, 3, 7), "eli": (11, 4, 1)}
DOSSIER = {
    "staged": {"passengers": [{"guest": guest, "trip": dict(zip(("tick", "from", "to"), trip))}
                              for guest, trip in TRIPS.items()]},
    "cards": [{"favorite": "amber"}, {"parking": "middle"}],
}

COUNT_CHANGES = """async (pictures, least) => {
  const [one, other] = await Promise.all(pictures.map(async picture => {
    const bytes = Uint8Array.from(atob(picture), letter => letter.charCodeAt(0))
    const bitmap = await createImageBitmap(new Blob([bytes]))
    const canvas = new OffscreenCanvas(bitmap.width, bitmap.height).getContext("2d")
    canvas.drawImage(bitmap, 0, 0)
    return canvas.getImageData(0, 0, bitmap.width, bitmap.height).data
  }))
  let count = 0
  for (let at = 0; at < one.length; at += 4)
    if ([0, 1, 2].some(color => Math.abs(one[at + color] - other[at + color]) >= least)) count++
  return count
}"""


class Tab:
    """A tab in Chromium, which takes the DevTools protocol on descriptors 3 and 4."""

    def __init__(self, browser):
        self.browser, self.session, self.unread = browser, {}, b""
        target = self.call("Target.createTarget", url="about:blank")
        self.session = self.call("Target.attachToTarget", flatten=True, **target)

    def call(self, method, **params):
        request = {"id": 1, "method": method, "params": params, **self.session}
        self.browser.stdin.write(json.dumps(request).encode() + b"\0")
        self.browser.stdin.flush()
        while True:
            while b"\0" not in self.unread:
                self.unread += self.browser.stdout.read1() or sys.exit("Chromium has gone")
            message, self.unread = self.unread.split(b"\0", 1)
            if "id" in (reply := json.loads(message)):
                return reply["result"]

    def run(self, script):
        reply = self.call("Runtime.evaluate", expression=script, awaitPromise=True)
        assert "exceptionDetails" not in reply, reply
        return reply["result"].get("value")

    def on(self, selector, action):
        """Waits for an element, and then calls a method or sets a property of it."""
        element = f"document.querySelector({json.dumps(selector)})"
        while not self.run(f"{element} != null"):
            time.sleep(0.05)
        self.run(f"{element}.{action}")

    def picture(self):
        self.run("new Promise(requestAnimationFrame).then(() => "
                 "document.getAnimations().forEach(animation => animation.finish()))")
        return self.call("Page.captureScreenshot")["data"]

    def pixels_changed(self, selector, change="style.display = 'none'", undo="style.display = ''"):
        self.on(selector, "tagName")
        pictures = [self.picture()]
        self.on(selector, change)
        pictures.append(self.picture())
        self.on(selector, undo)
        return self.run(f"({COUNT_CHANGES})({json.dumps(pictures)}, {LEAST_CONTRAST})")


def check(tab, url):
    def expect_seen(selector, *change):
        count = tab.pixels_changed(selector, *change)
        assert count >= LEAST_PIXELS, f"{selector} shows in only {count} pixels"

    tab.call("Emulation.setDeviceMetricsOverride", width=1280, height=800, deviceScaleFactor=1,
             mobile=False)
    saved = json.dumps(json.dumps([[1, DOSSIER]]))
    tab.call("Page.enable")
    tab.call("Page.addScriptToEvaluateOnNewDocument", source=f"localStorage.dossiers = {saved}")
    tab.call("Page.navigate", url=url)
    for _ in range(7):
        tab.on("[aria-label='Forward one tick']", "click()")

    for tower in ("#real", "#theory"):
        for shape in (".car-amber .cabin", ".car-jade .cabin", ".guest-bea path", ".guest-cal path",
                      ".guest-dot path"):
            expect_seen(f"{tower} {shape}")
        expect_seen(f"{tower} .car-amber .cab", "classList.remove('open')", "classList.add('open')")
        assert tab.pixels_changed(f"{tower} .guest-eli") == 0, f"Eli shows too soon in {tower}"

    expect_seen("#timeline .floor-numbers")

    tab.on("[aria-label='Your theory'] .primary", "click()")
    for lines in (".real", ".theory"):
        for car in (".car-amber", ".car-jade"):
            expect_seen(f"dialog {lines} {car} polyline")
    for shape in (".mark", ".pointer", ".legend .line", ".legend .band"):
        expect_seen(f"dialog {shape}")

    # The rejection has settled "Tied cars", which is the open question.
    tab.on("dialog footer button", "click()")
    tab.on("[aria-label='Cross out cards']", "click()")
    tab.on("[aria-label='Your theory']", "scrollIntoView()")
    for shape, state in ((".slot.settled", "settled"), (".habit.crossed", "crossed")):
        tab.on(shape, f"dataset.tried = '{state}'")
        expect_seen(f"[data-tried={state}]", f"classList.remove('{state}')",
                    f"classList.add('{state}')")


def check_speed(tab, url):
    """Takes each question's suggestion while all 1,536 policies fit."""
    tab.call("Page.navigate", url=f"{url}?case=8")
    tab.on("[aria-current=page][href='?case=8']", "tagName")
    for question in range(1, 8):
        tab.on(f"[role=tab]:nth-of-type({question})", "click()")
        tab.picture()
        start = time.monotonic()
        tab.on("[aria-label='Suggest an experiment']", "click()")
        tab.run("new Promise(requestAnimationFrame)")
        seconds = time.monotonic() - start
        assert tab.run("document.querySelector('.offer p').textContent").startswith("Staged")
        assert seconds < 1, f"the suggestion for question {question} took {seconds:.2f} s"


def check_bare_click(tab, url):
    """Moves on by a click that no press led up to, as a screen reader's may be."""
    tab.call("Emulation.setDeviceMetricsOverride", width=390, height=760, deviceScaleFactor=1,
             mobile=False)
    solved = json.dumps(json.dumps({**DOSSIER, "is_solved": True}))
    tab.run(f"localStorage['dossier/1'] = {solved}")
    tab.call("Page.navigate", url=url)
    tab.on("#read-policy", "focus()")
    tab.on("#read-policy", "click()")
    tab.on("dialog a", "click()")
    tab.on("[aria-current=page][href='?case=2']", "tagName")
    for _ in range(100):
        if tab.run("scrollY == 0 && document.activeElement.matches('h1')"):
            return
        time.sleep(0.05)
    sys.exit("a bare click on Next building didn't end at the building's name")


def main():
    program = os.environ.get("CHROME_PATH") or os.environ.get("CHROME") or next(
        filter(shutil.which, ("chromium", "chromium-browser", "google-chrome")), None)
    if not program:
        with open(os.environ["SKIP_FILE"], "w") as reason:
            return reason.write("There's no Chromium.")

    signal.signal(signal.SIGALRM, lambda *_: sys.exit("the page didn't get there in two minutes"))
    signal.alarm(120)
    files = functools.partial(http.server.SimpleHTTPRequestHandler, directory=os.environ["SITE"])
    server = http.server.ThreadingHTTPServer(("127.0.0.1", 0), files)
    threading.Thread(target=server.serve_forever, daemon=True).start()

    with tempfile.TemporaryDirectory(ignore_cleanup_errors=True) as profile:
        flags = ["--headless", "--remote-debugging-pipe", f"--user-data-dir={profile}"]
        if os.geteuid() == 0:
            flags.append("--no-sandbox")  # Chromium has none for root. It loads only this site.
        browser = subprocess.Popen(["sh", "-c", 'exec "$@" 3<&0 4>&1 >/dev/null', "sh", program, *flags],
                                   stdin=subprocess.PIPE, stdout=subprocess.PIPE,
                                   stderr=subprocess.DEVNULL)
        try:
            tab, url = Tab(browser), f"http://127.0.0.1:{server.server_port}/"
            check(tab, url)
            check_speed(tab, url)
            check_bare_click(tab, url)
        finally:
            browser.terminate()
            browser.wait()


main()
