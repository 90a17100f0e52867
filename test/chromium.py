"""Opens the built site in Chromium, for the scripts that need what a page test can't set or see."""
import base64
import contextlib
import functools
import http.server
import json
import os
import shutil
import signal
import struct
import subprocess
import tempfile
import threading
import time
import zlib


class Files(http.server.SimpleHTTPRequestHandler):
    def log_message(self, *_):
        pass


@contextlib.contextmanager
def open_site():
    signal.alarm(300)
    program = os.environ.get("CHROME_PATH") or os.environ.get("CHROME") or shutil.which("chromium")
    files = functools.partial(Files, directory=os.environ["SITE"])
    server = http.server.ThreadingHTTPServer(("127.0.0.1", 0), files)
    threading.Thread(target=server.serve_forever, daemon=True).start()
    with tempfile.TemporaryDirectory(ignore_cleanup_errors=True) as profile:
        flags = ["--headless", "--remote-debugging-pipe", f"--user-data-dir={profile}"]
        if os.geteuid() == 0:
            flags.append("--no-sandbox")  # Chromium won't start as root without it.

        # It takes commands on descriptor 3 and answers on 4, and quits when those close.
        browser = subprocess.Popen(
            ["sh", "-c", 'exec "$@" 3<&0 4>&1 >/dev/null 2>&1', "sh", program, *flags],
            stdin=subprocess.PIPE,
            stdout=subprocess.PIPE,
        )
        try:
            yield Tab(browser, f"http://127.0.0.1:{server.server_port}/")
        finally:
            browser.stdin.close()
            browser.wait()


class Tab:
    def __init__(self, browser, address):
        self.browser, self.address = browser, address
        self.unread, self.last_id, self.session = b"", 0, {}
        target = self.call("Target.createTarget", url="about:blank")
        self.session = self.call("Target.attachToTarget", flatten=True, **target)

    def call(self, method, **params):
        self.last_id += 1
        command = {"id": self.last_id, "method": method, "params": params, **self.session}
        self.browser.stdin.write(json.dumps(command).encode() + b"\0")
        self.browser.stdin.flush()
        while True:
            while b"\0" not in self.unread:
                more = self.browser.stdout.read1()
                assert more, "Chromium has stopped"
                self.unread += more
            text, self.unread = self.unread.split(b"\0", 1)
            reply = json.loads(text)
            if reply.get("id") == self.last_id:
                assert "error" not in reply, reply
                return reply["result"]

    def run(self, script):
        reply = self.call("Runtime.evaluate", expression=script, returnByValue=True)
        assert "exceptionDetails" not in reply, (script, reply)
        return reply["result"].get("value")

    def on(self, selector, script):
        """Runs a script in which `it` is the first match, once there is one."""
        find = f"document.querySelector({json.dumps(selector)})"
        deadline = time.monotonic() + 30
        while not self.run(f"{find} != null"):
            assert time.monotonic() < deadline, f"nothing matches {selector}"
            time.sleep(0.02)
        return self.run(f"{{ const it = {find}; {script} }}")

    def visit(self, saved=None):
        """Opens the page with this saved work, or as on a first visit."""
        self.call("Page.navigate", url=self.address + "icon.svg")
        keep = f"localStorage.training = {json.dumps(saved)}" if saved else ""
        self.on(":root:not(html)", f"localStorage.clear(); {keep}")
        self.call("Page.navigate", url=self.address)
        self.on("main", "")

    def resize(self, width):
        """The window is tall enough that nothing has to be scrolled to."""
        size = {"width": width, "height": 4000, "deviceScaleFactor": 1, "mobile": False}
        self.call("Emulation.setDeviceMetricsOverride", **size)

    def set_high_contrast(self, scheme):
        features = {"forced-colors": "active", "prefers-color-scheme": scheme}
        features = [{"name": name, "value": value} for name, value in features.items()]
        self.call("Emulation.setEmulatedMedia", features=features)

    def click(self, selector):
        self.on(selector, "it.click()")

    def type(self, label, text):
        self.on(f'input[aria-label="{label}"]', "it.focus(); it.select()")
        self.call("Input.insertText", text=text)
        self.run("document.activeElement.blur()")

    def box(self, selector):
        """Returns an element's left, top, right and bottom, in whole pixels."""
        edges = "const b = it.getBoundingClientRect(); [b.left, b.top, b.right, b.bottom]"
        return [round(edge) for edge in self.on(selector, edges)]

    def picture(self, left, top, right, bottom):
        """Returns the luminance of each pixel in a box, from 0 to 1, a row at a time."""
        self.run("document.getAnimations().forEach(animation => animation.finish())")
        clip = {"x": left, "y": top, "width": right - left, "height": bottom - top, "scale": 1}
        return read_png(base64.b64decode(self.call("Page.captureScreenshot", clip=clip)["data"]))


def read_png(png):
    width, height, depth, kind = struct.unpack(">IIBB", png[16:26])
    assert depth == 8 and kind in (2, 6)
    step, packed, at = (3 if kind == 2 else 4), b"", 8
    while at < len(png):
        size, name = struct.unpack(">I4s", png[at : at + 8])
        if name == b"IDAT":
            packed += png[at + 8 : at + 8 + size]
        at += size + 12

    data, size = zlib.decompress(packed), width * step
    rows, above = [], bytes(size)
    for start in range(0, height * (size + 1), size + 1):
        method, row = data[start], bytearray(data[start + 1 : start + 1 + size])
        for x in range(size):
            left, corner = (row[x - step], above[x - step]) if x >= step else (0, 0)
            up = above[x]
            paeth = min(left, up, corner, key=lambda it: abs(left + up - corner - it))
            row[x] = (row[x] + [0, left, up, (left + up) // 2, paeth][method]) % 256
        rows.append([luminance(*row[x : x + 3]) for x in range(0, size, step)])
        above = row
    return rows


def luminance(red, green, blue):
    return sum(share * (it / 255) ** 2.2 for share, it in [(0.21, red), (0.72, green), (0.07, blue)])
