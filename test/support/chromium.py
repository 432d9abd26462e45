"""Opens the built site in Chromium, for what a page test can't read."""
import base64
import contextlib
import functools
import http.server
import json
import os
import shutil
import subprocess
import tempfile
import threading
import time


class Tab:
    """Talks to Chromium in the DevTools protocol, whose messages each end in a zero byte."""

    def __init__(self, browser):
        self.browser, self.calls, self.session = browser, 0, {}
        target = self.call("Target.createTarget", url="about:blank")
        self.session = self.call("Target.attachToTarget", **target, flatten=True)

    def call(self, method, **params):
        self.calls += 1
        request = {"id": self.calls, "method": method, "params": params, **self.session}
        self.browser.stdin.write(json.dumps(request).encode() + b"\0")
        self.browser.stdin.flush()
        while (reply := self.receive()).get("id") != self.calls:
            pass
        if "error" in reply or "exceptionDetails" in reply["result"]:
            raise RuntimeError(f"{method} failed: {reply}")
        return reply["result"]

    def receive(self):
        message = bytearray()
        while (byte := self.browser.stdout.read(1)) != b"\0":
            if not byte:
                raise RuntimeError("Chromium has stopped")
            message += byte
        return json.loads(message)

    def run(self, function, *arguments):
        """Calls a JavaScript function in the page, and returns its answer."""
        code = f"({function})(...{json.dumps(arguments)})"
        answer = self.call("Runtime.evaluate", expression=code, awaitPromise=True, returnByValue=True)
        return answer["result"].get("value")

    def wait_for(self, selector):
        for _ in range(600):
            if self.run("selector => !!document.querySelector(selector)", selector):
                return
            time.sleep(0.1)
        raise RuntimeError(f"{selector} never appeared")

    def styles(self, selector, *names):
        """These computed properties of each match, of which there has to be at least one."""
        self.wait_for(selector)
        return self.run(
            """(selector, names) => [...document.querySelectorAll(selector)].map(element =>
              names.map(name => getComputedStyle(element).getPropertyValue(name)))""",
            selector,
            names,
        )

    def pixels(self, selector):
        """The colors on the screen inside the first match, leaving out two pixels at each edge."""
        self.wait_for(selector)
        box = self.run("selector => document.querySelector(selector).getBoundingClientRect().toJSON()", selector)
        clip = {"x": box["x"] + 2, "y": box["y"] + 2, "width": box["width"] - 4, "height": box["height"] - 4}
        picture = self.call("Page.captureScreenshot", clip={**clip, "scale": 1})["data"]
        return self.run(
            """async bytes => {
              const bitmap = await createImageBitmap(new Blob([new Uint8Array(bytes)]))
              const pen = new OffscreenCanvas(bitmap.width, bitmap.height).getContext("2d")
              pen.drawImage(bitmap, 0, 0)
              return [...new Uint32Array(pen.getImageData(0, 0, bitmap.width, bitmap.height).data.buffer)]
            }""",
            list(base64.b64decode(picture)),
        )


class QuietFiles(http.server.SimpleHTTPRequestHandler):
    def log_message(self, *_):
        pass


@contextlib.contextmanager
def open_site(folder):
    names = [os.environ.get("CHROME"), os.environ.get("CHROME_PATH"), "chromium", "chromium-browser", "google-chrome"]
    program = next((name for name in names if name and shutil.which(name)), None)
    if program is None:
        raise RuntimeError("Chromium isn't on PATH. Name it in CHROME_PATH.")

    server = http.server.ThreadingHTTPServer(("127.0.0.1", 0), functools.partial(QuietFiles, directory=folder))
    threading.Thread(target=server.serve_forever, daemon=True).start()
    with tempfile.TemporaryDirectory(ignore_cleanup_errors=True) as profile:
        flags = ["--headless", "--remote-debugging-pipe", "--disable-background-networking", f"--user-data-dir={profile}"]
        if os.getuid() == 0:
            flags.append("--no-sandbox")  # Chromium won't start as root without it.

        # Chromium reads from descriptor 3 and writes to 4, and quits when they're closed.
        command = ["sh", "-c", 'exec "$@" 3<&0 4>&1 </dev/null >/dev/null 2>&1', "sh", program, *flags]
        with subprocess.Popen(command, stdin=subprocess.PIPE, stdout=subprocess.PIPE) as browser:
            try:
                tab = Tab(browser)
                tab.call("Emulation.setDeviceMetricsOverride", width=1280, height=2000, deviceScaleFactor=1, mobile=False)
                tab.call("Page.navigate", url=f"http://127.0.0.1:{server.server_port}/")
                yield tab
            finally:
                browser.terminate()
