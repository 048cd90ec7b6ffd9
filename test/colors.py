#!/usr/bin/env python3
"""Checks that the built page keeps its charts on paper and in high contrast.

A page test can't turn on high contrast or make a real printout, so this drives Chromium itself.
"""
import base64, contextlib, fcntl, functools, http.server, json, os, re, shutil, signal
import subprocess, sys, tempfile, threading, zlib

A4, LETTER = (8.27, 11.69), (8.5, 11)


class Tab:
    """A tab of Chromium, which takes commands on descriptor 3 and answers on 4."""

    def __init__(self, commands, replies):
        self.commands, self.replies, self.unread = commands, replies, b""
        self.last_id, self.session = 0, {}
        target = self.call("Target.createTarget", url="about:blank")
        self.session = self.call("Target.attachToTarget", flatten=True, **target)

    def call(self, method, **params):
        self.last_id += 1
        command = {"id": self.last_id, "method": method, "params": params, **self.session}
        os.write(self.commands, json.dumps(command).encode() + b"\0")
        while True:
            while b"\0" not in self.unread:
                self.unread += os.read(self.replies, 1 << 20) or sys.exit("Chromium has ended.")
            text, self.unread = self.unread.split(b"\0", 1)
            reply = json.loads(text)
            if reply.get("id") == self.last_id:
                assert "result" in reply and "exceptionDetails" not in reply["result"], reply
                return reply["result"]

    def run(self, script):
        reply = self.call("Runtime.evaluate", expression=script, awaitPromise=True, returnByValue=True)
        return reply["result"].get("value")

    def show(self, scheme, media="screen", forced="none"):
        features = {"prefers-color-scheme": scheme, "forced-colors": forced}
        listed = [{"name": name, "value": value} for name, value in features.items()]
        self.call("Emulation.setEmulatedMedia", media=media, features=listed)
        self.run("document.getAnimations().forEach(animation => animation.finish())")

    def print(self, paper, backgrounds):
        reply = self.call(
            "Page.printToPDF", paperWidth=paper[0], paperHeight=paper[1], printBackground=backgrounds
        )
        return base64.b64decode(reply["data"])


@contextlib.contextmanager
def open_site(site):
    class Quiet(http.server.SimpleHTTPRequestHandler):
        def log_message(self, *_):
            pass

    server = http.server.ThreadingHTTPServer(("127.0.0.1", 0), functools.partial(Quiet, directory=site))
    threading.Thread(target=server.serve_forever, daemon=True).start()
    (its_input, commands), (replies, its_output) = os.pipe(), os.pipe()

    def connect():
        # The copies are made first, since either end may itself be descriptor 3 or 4.
        copies = [fcntl.fcntl(end, fcntl.F_DUPFD, 5) for end in (its_input, its_output)]
        os.dup2(copies[0], 3)
        os.dup2(copies[1], 4)

    with tempfile.TemporaryDirectory(ignore_cleanup_errors=True) as profile:
        program = os.environ.get("CHROME") or os.environ.get("CHROME_PATH") or shutil.which("chromium")
        flags = ["--headless", "--remote-debugging-pipe", f"--user-data-dir={profile}"]
        flags += ["--window-size=1280,900", "--disable-background-networking"]
        if os.environ.get("STET_NO_BROWSER_SANDBOX") or os.geteuid() == 0:
            flags.append("--no-sandbox")
        browser = subprocess.Popen(
            [program or sys.exit("Chromium wasn't found."), *flags],
            preexec_fn=connect, close_fds=False, stderr=subprocess.DEVNULL,
        )
        os.close(its_output)
        try:
            tab = Tab(commands, replies)
            tab.call("Page.navigate", url=f"http://127.0.0.1:{server.server_port}/")
            while not tab.run("!!document.querySelector('.search')"):
                pass
            yield tab
        finally:
            browser.terminate()
            browser.wait()


# The red, green, blue and opacity of a CSS color, whichever way it's written.
HELPERS = """
const pen = new OffscreenCanvas(1, 1).getContext("2d", { willReadFrequently: true });
function rgba(color) {
  pen.clearRect(0, 0, 1, 1);
  pen.fillStyle = color;
  pen.fillRect(0, 0, 1, 1);
  return [...pen.getImageData(0, 0, 1, 1).data];
}
function all(selector) { return [...document.querySelectorAll(selector)]; }
function fill(element) { return rgba(getComputedStyle(element).backgroundColor); }
function shown() { return all("main *").filter(it => it.checkVisibility({ visibilityProperty: true })); }
function named(element) { return [element.parentElement, element].map(it => it.classList[0] ?? it.localName).join(" > "); }

// A mark is anything that's painted and has no words, so that its paint is all that it says.
function paint(element) {
  const style = getComputedStyle(element);
  const border = parseFloat(style.borderTopWidth) >= 2 && rgba(style.borderTopColor);
  return JSON.stringify([fill(element), style.backgroundImage, border]);
}
function findMarks() {
  const isPainted = it => fill(it)[3] || getComputedStyle(it).backgroundImage != "none";
  const isMark = it => isPainted(it) && !it.textContent && !it.matches("input, .name");
  return shown().filter(isMark).map(it => [it, paint(it)]);
}
function changed(marks) { return marks.filter(([it, usual]) => paint(it) != usual).map(([it]) => named(it)); }

// Words need WCAG's contrast of 4.5 with what's behind them. A booking's lie over the stretches.
function luminance(color) {
  const [r, g, b] = color.map(n => n / 255).map(n => n <= 0.04045 ? n / 12.92 : ((n + 0.055) / 1.055) ** 2.4);
  return 0.2126 * r + 0.7152 * g + 0.0722 * b + 0.05;
}
function backdrops(element) {
  if (!element) return [[255, 255, 255]];
  if (element.matches(".booking")) return all(".stretch:not(.use-vacant)").map(fill);
  const own = fill(element), share = own[3] / 255;
  return backdrops(element.parentElement).map(back => back.map((n, i) => own[i] * share + n * (1 - share)));
}
function faintWords() {
  const hasWords = it => [...it.childNodes].some(node => node.nodeType == 3 && node.data.trim());
  return shown().filter(it => hasWords(it) && !it.closest(":disabled")).filter(it => {
    const ink = luminance(rgba(getComputedStyle(it).color));
    return backdrops(it).map(luminance).some(back => Math.max(ink, back) / Math.min(ink, back) < 4.5);
  }).map(named);
}
"""

# Each chart's marks, and how many colors they need to be told apart.
CHARTS = {".cell": 20, ".use-bar span": 5, ".stretch": 5, ".notches i": 2, "#series .meeting": 2}

failures = []


def expect(is_true, complaint):
    if not is_true:
        failures.append(complaint)


def fills(tab, selector):
    return {tuple(color) for color in tab.run(f"all('{selector}').map(fill)")}


def inks(pdf):
    """The colors that a PDF fills anything with."""
    found = set()
    for stream in re.findall(rb"/FlateDecode[^>]*>> stream\n(.*?)\nendstream", pdf, re.S):
        for parts in re.findall(rb"([\d.]+) ([\d.]+) ([\d.]+) rg", zlib.decompress(stream)):
            found.add(tuple(round(float(part) * 255) for part in parts))
    return found


def check_the_charts(tab):
    for scheme in ["light", "dark"]:
        for selector, needed in CHARTS.items():
            tab.show(scheme)
            usual = fills(tab, selector)
            expect(len(usual) >= needed, f"In {scheme}, {selector} has only {len(usual)} colors.")
            tab.show(scheme, forced="active")
            expect(fills(tab, selector) == usual, f"In {scheme} high contrast, {selector} loses colors.")

    tab.show("light")
    wanted = {selector: fills(tab, selector) for selector in CHARTS}
    for scheme, paper in [("light", A4), ("dark", LETTER)]:
        tab.show(scheme, media="")
        printed = inks(tab.print(paper, backgrounds=False))
        for selector, colors in wanted.items():
            lost = [
                color for color in colors
                if color[3] and not any(all(abs(a - b) <= 1 for a, b in zip(ink, color)) for ink in printed)
            ]
            expect(not lost, f"Printed from a {scheme} screen, {selector} loses {len(lost)} colors.")


def check_everything(tab, state):
    """This finds the marks and words for itself, so it covers a chart that's added later."""
    def expect_none(script, complaint):
        found = sorted(set(tab.run(script)))
        expect(not found, f"{state}, {complaint}: {', '.join(found)}")

    for scheme in ["dark", "light"]:
        tab.show(scheme)
        expect(tab.run("(window.marks = findMarks()).length") > 200, "Too few marks were found.")
        tab.show(scheme, forced="active")
        expect_none("changed(marks)", f"{scheme} high contrast repaints")
        expect_none("faintWords()", f"{scheme} high contrast has faint words")

    # Chromium prints the light colors, whichever the screen has.
    tab.show("light", media="print")
    expect_none("changed(marks)", "paper repaints")
    expect_none("faintWords()", "paper has faint words")

    tab.show("light", media="")
    lost = inks(tab.print(A4, backgrounds=True)) - inks(tab.print(A4, backgrounds=False))
    expect(not lost, f"{state}, {len(lost)} colors need “Background graphics”.")


def choose_one_of_each(tab):
    chosen = [".days button:nth-child(3)", "#rooms .bar-row:last-child", "#series .name", ".search.rescued"]
    for selector in chosen + ["#series [role=switch]"]:
        tab.run(f"all('{selector}')[0].click(); new Promise(done => requestAnimationFrame(() => setTimeout(done)))")
    expect(tab.run("all('.filter-chip, .outcome').length") == 4, "Not everything was chosen.")


if __name__ == "__main__":
    signal.signal(signal.SIGALRM, lambda *_: sys.exit("It took over five minutes."))
    signal.alarm(300)
    with open_site(os.environ["SITE"]) as tab:
        tab.run(HELPERS)
        check_the_charts(tab)
        check_everything(tab, "As it opens")
        choose_one_of_each(tab)
        check_everything(tab, "With choices made")
    sys.exit("\n".join(failures) or 0)
