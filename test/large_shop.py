#!/usr/bin/env python3
"""Times the built page in Chromium, in a shop of 1,000 products and 300 brands.

A page test's clock is simulated, so only a script can see a freeze.
"""
import functools
import http.server
import json
import os
import shutil
import signal
import subprocess
import tempfile
import threading
import time

STEP_SECONDS = 2
BADGES_SECONDS = 5

# What a person does, for the steps below to call in the page.
HANDS = """
const all = (selector) => [...document.querySelectorAll(selector)];
const texts = (selector) => all(selector).map((it) => it.textContent.trim());
const drawn = () => new Promise((done) => requestAnimationFrame(() => setTimeout(done)));
async function until(find) {
  for (;; await drawn()) { const found = find(); if (found) return found; }
}
const named = (selector, name) => until(() => all(selector).findLast((it) => !it.disabled &&
  [it.ariaLabel, it.textContent.trim(), it.labels?.[0]?.firstChild.textContent.trim(),
    it.labels?.[0]?.textContent.trim()].includes(name)));
async function click(name, selector = "button, input, [role=menuitem]") {
  (await named(selector, name)).click();
  await drawn();
}
async function type(name, text) {
  const field = await named("input, textarea, select", name);
  field.value = field.options ? [...field.options].find((it) => it.text == text).value : text;
  for (const kind of ["input", "change"]) field.dispatchEvent(new Event(kind, { bubbles: true }));
  await drawn();
}
const goTo = (name) => click(name, ".categories .name");
const show = (name) => click(name, "[role=tab] span");
const pick = (name) => click(name, ".destinations .name");
async function badges(count) {
  await until(() => all(".destinations .badge").length == count);
  return Object.fromEntries(all(".destinations .category-row:has(.badge)").map((row) =>
    [row.querySelector(".name").textContent, +row.querySelector(".badge").textContent]));
}
"""


class Page:
    """One tab, driven through the DevTools pipe."""

    def __init__(self, address, profile):
        browser = os.environ.get("CHROME_PATH") or shutil.which("chromium")
        self.chromium = subprocess.Popen(
            ["sh", "-c", 'exec "$@" 3<&0 4>&1 >/dev/null', "sh", browser, "--headless",
             "--no-sandbox", "--remote-debugging-pipe", "--window-size=1280,900",
             f"--user-data-dir={profile}"],
            stdin=subprocess.PIPE, stdout=subprocess.PIPE, stderr=subprocess.DEVNULL)
        self.sent, self.session = 0, {}
        target = self.call("Target.createTarget", url="about:blank")
        self.session = self.call("Target.attachToTarget", flatten=True, **target)
        self.call("Page.enable")
        self.call("Page.addScriptToEvaluateOnNewDocument", source=HANDS)
        self.call("Browser.setDownloadBehavior", behavior="deny")
        self.call("Page.navigate", url=address)

    def call(self, method, **params):
        self.sent += 1
        request = {"id": self.sent, "method": method, "params": params, **self.session}
        self.chromium.stdin.write(json.dumps(request).encode() + b"\0")
        self.chromium.stdin.flush()
        while True:
            reply = json.loads(b"".join(iter(self.read_byte, b"\0")))
            if reply.get("id") == self.sent:
                assert "error" not in reply, reply
                return reply["result"]

    def read_byte(self):
        byte = self.chromium.stdout.read(1)
        assert byte, "Chromium has gone"
        return byte

    def run(self, code):
        reply = self.call("Runtime.evaluate", expression=code, awaitPromise=True, returnByValue=True)
        assert "exceptionDetails" not in reply, reply
        return reply["result"].get("value")

    def step(self, code, seconds=STEP_SECONDS):
        """Runs some code, which fails if the page takes longer than that."""
        start = time.monotonic()
        answer = self.run(code)
        took = time.monotonic() - start
        print(f"{took:5.2f} s  {code[:80]}", flush=True)
        assert took <= seconds, f"that may only take {seconds} s"
        return answer

    def do(self, hand, *arguments):
        return self.step(f"{hand}(...{json.dumps(arguments)})")

    def click(self, *names):
        for name in names:
            self.do("click", name)

    def badges(self, button, count):
        return self.step(f"click('{button}').then(() => badges({count}))", BADGES_SECONDS)


def shelves(dept):
    return [f"Shelf {dept}-{shelf}" for shelf in range(20)]


def stock_shop(page):
    rows = [f"S{i},Item {i},Dept {i % 5} > Shelf {i % 5}-{i // 5 % 20},Brand {i % 290:03}"
            for i in range(1000)]
    page.run("click('Start with my products')")
    page.do("type", "Rows", "\n".join(["SKU,Name,Category,Brand"] + rows))
    page.click("Add to catalog")
    page.do("show", "Fields")
    page.click("New field…")
    page.do("type", "Field name", "Brand")
    page.do("type", "Kind of value", "One of a list")
    page.do("type", "Allowed values", "".join(f"Brand {n:03}," for n in range(300)))
    page.click("Save field")
    for dept in range(5):
        page.do("goTo", f"Dept {dept}")
        page.click("Narrow Brand", "Brand 299", *["Brand 000"] * (dept == 1), "Save field")

    assert page.do("texts", ".completeness p") == ["1,000 of 1,000 products complete"]


def move_a_shelf(page):
    page.do("goTo", "Shelf 0-0")
    counts = page.badges("Move…", 104)
    assert {name: count for name, count in counts.items() if count} == dict.fromkeys(
        ["Dept 1"] + shelves(1), 1)
    page.do("pick", "Shelf 1-7")
    assert page.do("texts", ".verdict h3") == ["1 product would become incomplete"]
    page.click("Move", "Undo last change")


def take_every_other_step(page):
    for category in ["All products", "Dept 1", "Shelf 1-1"]:
        page.do("goTo", category)
        for section in ["Map", "Products", "Gaps", "Set aside", "Fields"]:
            page.do("show", section)

    page.click("Split…", "Cancel")
    page.do("goTo", "Dept 0")
    assert page.badges("Move…", 84)["Dept 1"] == 4
    page.do("pick", "Dept 1")
    page.click("Cancel")
    assert page.badges("Merge…", 85)["Dept 1"] == 4
    page.do("pick", "Dept 1")
    page.click("Merge")
    page.do("show", "Gaps")
    page.click("Allow Item 0's Brand", "Cancel", "Undo last change", "Redo", "Undo last change")

    page.do("goTo", "All products")
    page.do("show", "Products")
    page.click("Item 0")
    page.do("type", "Brand", "Brand 289")
    page.click("Save product", "Undo last change")
    page.step("all('thead [type=checkbox]')[0].click(), drawn()")
    page.click("Select all 1,000")
    assert page.badges("Move selected…", 106)["Dept 1"] == 4
    page.do("pick", "Dept 1")
    page.click("Cancel")

    page.do("show", "Fields")
    page.click("Match a value of Brand")
    page.do("type", "This value", "Brand 001")
    page.do("type", "Means", "Acme")
    page.click("Match", "Rename Brand")
    page.do("type", "New name", "Maker")
    page.click("Rename", "Undo last change", "Undo last change")
    page.click("Export", "Revised catalog (CSV)", "Export", "Gaps to fill (CSV)", "Paste products")
    page.do("type", "Rows", "\n".join(["SKU,Brand"] + [f"S{i},BRAND 289" for i in range(1000)]))
    page.click("Add to catalog", "Undo last change")


def narrow_every_shelf(page):
    """Gives each shelf its department's list as its own, in the save, and loads that."""
    shop = json.loads(page.run("localStorage.catalog"))
    categories = dict(shop["tree"]["categories"])
    for category in categories.values():
        if category["depth"] == 2:
            category["fields"] = categories[category["parent"]]["fields"]

    page.run(f"localStorage.catalog = {json.dumps(json.dumps(shop))}")
    page.call("Page.navigate", url=page.run("location.href"))
    page.do("goTo", "All products")


class Files(http.server.SimpleHTTPRequestHandler):
    def log_message(self, *_):
        pass


def give_up(*_):
    raise TimeoutError("the page is frozen, or lacks what a step waits for")


def main():
    signal.signal(signal.SIGALRM, give_up)
    signal.alarm(180)
    files = functools.partial(Files, directory=os.environ["SITE"])
    server = http.server.ThreadingHTTPServer(("127.0.0.1", 0), files)
    threading.Thread(target=server.serve_forever, daemon=True).start()
    with tempfile.TemporaryDirectory(ignore_cleanup_errors=True) as profile:
        page = Page(f"http://127.0.0.1:{server.server_port}/", profile)
        try:
            stock_shop(page)
            move_a_shelf(page)
            take_every_other_step(page)
            narrow_every_shelf(page)
            move_a_shelf(page)
        finally:
            page.chromium.terminate()
            page.chromium.wait()


main()
