"""What the scripts in this folder share: a tab in Chromium, on the built site."""
import functools, http.server, json, os, shutil, signal, subprocess, sys, tempfile, threading, time


class Tab:
    """A tab in Chromium, which takes the DevTools protocol on descriptors 3 and 4."""

    def __init__(self, browser, site):
        self.browser, self.site, self.session, self.unread = browser, site, {}, b""
        target = self.call("Target.createTarget", url="about:blank")
        self.session = self.call("Target.attachToTarget", flatten=True, **target)

    def call(self, method, **params):
        request = {"id": 1, "method": method, "params": params, **self.session}
        self.browser.stdin.write(json.dumps(request).encode() + b"\0")
        self.browser.stdin.flush()
        while True:
            while b"\0" not in self.unread:
                self.unread += self.browser.stdout.read1() or sys.exit("Chromium has gone")
            message, self.unread = self.unread.split(b"\0", 1)
            if "id" in (reply := json.loads(message)):
                return reply["result"]

    def run(self, script):
        reply = self.call("Runtime.evaluate", expression=script, awaitPromise=True)
        assert "exceptionDetails" not in reply, reply
        return reply["result"].get("value")

    def on(self, selector, action):
        """Waits for an element, and then calls a method or sets a property of it."""
        element = f"document.querySelector({json.dumps(selector)})"
        while not self.run(f"{element} != null"):
            time.sleep(0.05)
        self.run(f"{element}.{action}")

    def resize(self, width, height):
        self.call("Emulation.setDeviceMetricsOverride", width=width, height=height,
                  deviceScaleFactor=1, mobile=False)

    def open_case(self, number):
        self.call("Page.navigate", url=f"{self.site}?case={number}")
        self.on(f"[aria-current=page][href='?case={number}']", "tagName")

    def store(self, key, value):
        """Saves a value, for the next page that's opened."""
        self.open_case(1)
        self.run(f"localStorage[{json.dumps(key)}] = {json.dumps(json.dumps(value))}")

    def picture(self):
        self.run("new Promise(requestAnimationFrame).then(() => "
                 "document.getAnimations().forEach(animation => animation.finish()))")
        return self.call("Page.captureScreenshot")["data"]


def run_checks(*checks):
    """Serves the built site, and gives each check a tab of 1280 by 800 with nothing saved."""
    program = os.environ.get("CHROME_PATH") or os.environ.get("CHROME") or next(
        filter(shutil.which, ("chromium", "chromium-browser", "google-chrome")), None)
    if not program:
        with open(os.environ["SKIP_FILE"], "w") as reason:
            return reason.write("There's no Chromium.")

    signal.signal(signal.SIGALRM, lambda *_: sys.exit("the page didn't get there in two minutes"))
    signal.alarm(120)
    files = functools.partial(http.server.SimpleHTTPRequestHandler, directory=os.environ["SITE"])
    server = http.server.ThreadingHTTPServer(("127.0.0.1", 0), files)
    threading.Thread(target=server.serve_forever, daemon=True).start()

    with tempfile.TemporaryDirectory(ignore_cleanup_errors=True) as profile:
        flags = ["--headless", "--remote-debugging-pipe", f"--user-data-dir={profile}"]
        if os.geteuid() == 0:
            flags.append("--no-sandbox")  # Chromium has none for root. It loads only this site.
        browser = subprocess.Popen(["sh", "-c", 'exec "$@" 3<&0 4>&1 >/dev/null', "sh", program, *flags],
                                   stdin=subprocess.PIPE, stdout=subprocess.PIPE,
                                   stderr=subprocess.DEVNULL)
        try:
            tab = Tab(browser, f"http://127.0.0.1:{server.server_port}/")
            for check in checks:
                tab.call("Page.navigate", url="about:blank")
                tab.call("Storage.clearDataForOrigin", origin=tab.site, storageTypes="all")
                tab.resize(1280, 800)
                check(tab)
        finally:
            browser.terminate()
            browser.wait()
