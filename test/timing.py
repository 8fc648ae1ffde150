#!/usr/bin/env python3
"""Times Add, each keystroke and a reload on the built page, in Chromium, with full drawers."""
import contextlib, functools, http.server, json, os, shutil, subprocess, sys, tempfile, threading, time

MOST_SECONDS = 3


def e96(first_ohms, kinds, tolerance):
    hundredths = (round(100 * 10 ** (i % 96 / 96)) * 10 ** (i // 96) for i in range(kinds))
    return [f"{each * first_ohms // 100} {tolerance} x10" for each in hundredths]


def measured(tolerance):
    return [f"{99_000 + 10 * i} {tolerance} x1" for i in range(200)]


KNOWN_LOAD = {"Resistance": "10k", "Highest resistance": "10k", "Drain limit": "1000"}

# Each has a name, a drawer, the fields to fill in, and something that the page then says.
CASES = [
    ("measured, 0.1%", measured("0.1%"), {}, "±0.75%"),
    ("measured, 1%", measured("1%"), {"Safe maximum": "3.6"}, "±0.85%"),
    ("kilohms and megohms", e96(1000, 96, "1%") + e96(1_000_000, 96, "0.5%"),
     {**KNOWN_LOAD, "Full scale": "1.1"}, "346 µA"),
    ("5% and 2%", e96(10_000, 96, "5%") + e96(100_000, 104, "2%"),
     {**KNOWN_LOAD, "Full": "3.65", "Safe maximum": "3.6", "Reference error": "2"}, "258 µA"),
    # Over a million dividers are exactly on the safe maximum, and would otherwise win at ±1.1%.
    ("ties on the safe maximum", measured("1%"),
     {"Full": "10", "Safe maximum": "5.05", "Resistance": "1000G", "ADC error": "4.055",
      "Drain limit": "30"}, "±1.2%"),
]


class Tab:
    """Speaks the DevTools protocol over Chromium's pipes."""

    def __init__(self, browser, url):
        self.browser, self.url, self.calls, self.session = browser, url, 0, {}
        target = self.call("Target.createTarget", url="about:blank")
        self.session = self.call("Target.attachToTarget", flatten=True, **target)
        self.call("Page.enable")

    def send(self, method, **params):
        self.calls += 1
        message = {"id": self.calls, "method": method, "params": params, **self.session}
        self.browser.stdin.write(json.dumps(message).encode() + b"\0")
        self.browser.stdin.flush()

    def wait_for(self, key, value):
        while True:
            text = bytearray()
            while (byte := self.browser.stdout.read(1)) != b"\0":
                text += byte or sys.exit("Chromium has stopped.")
            if (message := json.loads(text)).get(key) == value:
                return message

    def call(self, method, **params):
        self.send(method, **params)
        return self.wait_for("id", self.calls)["result"]

    def run(self, script):
        """Returns the page's text, once what the script did has been drawn."""
        drawn = "new Promise(done => requestAnimationFrame(() => setTimeout(done)))"
        expression = f"{{ {script} }} {drawn}.then(() => document.body.innerText)"
        reply = self.call("Runtime.evaluate", expression=expression, awaitPromise=True)
        assert "exceptionDetails" not in reply, reply
        return reply["result"]["value"]

    def load(self):
        self.send("Page.navigate", url=self.url)
        self.wait_for("method", "Page.loadEventFired")
        return self.run("")

    def type(self, label, text):
        return self.run(f"""
            const field = document.querySelector('[aria-label="{label}"]')
            field.value = {json.dumps(text)}
            field.dispatchEvent(new Event("input", {{ bubbles: true }}))""")

    def click(self, label):
        return self.run(f"""
            Array.from(document.querySelectorAll("button"))
                .find(button => button.innerText.trim() == "{label}").click()""")


class QuietHandler(http.server.SimpleHTTPRequestHandler):
    def log_message(self, *_):
        pass


@contextlib.contextmanager
def open_tab(site):
    handler = functools.partial(QuietHandler, directory=site)
    server = http.server.ThreadingHTTPServer(("127.0.0.1", 0), handler)
    threading.Thread(target=server.serve_forever, daemon=True).start()
    with tempfile.TemporaryDirectory(ignore_cleanup_errors=True) as profile:
        command = [os.environ.get("CHROME_PATH") or shutil.which("chromium"), "--headless",
                   "--remote-debugging-pipe", f"--user-data-dir={profile}"]
        if os.environ.get("STET_NO_BROWSER_SANDBOX"):
            command.append("--no-sandbox")

        # Chromium reads from descriptor 3 and writes to 4, and stops when they're closed.
        with subprocess.Popen(["sh", "-c", 'exec "$@" 3<&0 4>&1 >/dev/null 2>&1', "sh", *command],
                              stdin=subprocess.PIPE, stdout=subprocess.PIPE) as browser:
            yield Tab(browser, f"http://127.0.0.1:{server.server_port}/")


def seconds_until(expected, step):
    start = time.monotonic()
    assert expected in step(), f"The page doesn't say {expected}."
    return time.monotonic() - start


def slowest_step(tab, name, drawer, fields, expected):
    tab.load()
    tab.click("Empty the drawer")
    for label, text in {**fields, "Values to add": ", ".join(drawer)}.items():
        tab.type(label, text)
    add = seconds_until(expected, lambda: tab.click("Add"))
    key = max(seconds_until(expected, lambda: tab.type("Capacity", typed))
              for typed in ["2", "25", "250", "2500"])
    reload = seconds_until(expected, tab.load)
    print(f"{name}: Add {add:.2f} s, a keystroke {key:.2f} s, a reload {reload:.2f} s")
    tab.run("localStorage.clear()")
    return max(add, key, reload)


def main():
    with open_tab(os.environ["SITE"]) as tab:
        for case in CASES:
            # A shared machine can stall for seconds, but the page does the same work on each try.
            if all(slowest_step(tab, *case) > MOST_SECONDS for _ in range(3)):
                sys.exit(f"A step took over {MOST_SECONDS} s.")


if __name__ == "__main__":
    main()
