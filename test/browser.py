"""Drives the built page in Chromium, for the scripts that need more than Stet's test tabs have."""
import base64
import collections
import functools
import http.server
import json
import os
import select
import shutil
import signal
import tempfile
import threading
import time

CHROMIUM = os.environ.get("CHROME_PATH") or shutil.which("chromium")
PATIENCE_SECONDS = 60

ANN = "?route=7&from=Ann&beat=84-86-62-62-94-96-76&marks=01dd-f304-e5ec-75dc-c5d9-b2c8-f350"

# The game goes by its frames' times. These stand still, except while `Tab.wait_for_fog` runs.
CLOCK = """
  window.msPerFrame = 0
  const request = requestAnimationFrame
  let now = 0
  window.requestAnimationFrame = run => request(() => run(now += msPerFrame))
"""

Screen = collections.namedtuple(
    "Screen", "width height has_touch font pixel_ratio", defaults=[True, 16, 1]
)


class Files(http.server.SimpleHTTPRequestHandler):
    def log_message(self, *_):
        pass


@functools.cache
def site_address():
    files = functools.partial(Files, directory=os.environ["SITE"])
    server = http.server.ThreadingHTTPServer(("127.0.0.1", 0), files)
    server.handle_error = lambda *_: None  # A browser that's killed hangs up.
    threading.Thread(target=server.serve_forever, daemon=True).start()
    return f"http://127.0.0.1:{server.server_port}/"


class Browser:
    """A Chromium with a fresh profile, which lasts for a `with` block."""

    def __enter__(self):
        self.profile = tempfile.mkdtemp()
        self.start()
        return self

    def __exit__(self, *_):
        self.kill()
        shutil.rmtree(self.profile, ignore_errors=True)

    def start(self):
        flags = ["--headless", "--remote-debugging-pipe", f"--user-data-dir={self.profile}"]
        flags += ["--no-first-run", "--disable-background-networking", "--mute-audio"]
        if os.environ.get("STET_NO_BROWSER_SANDBOX"):
            flags.append("--no-sandbox")

        # Chromium reads commands from its descriptor 3, and answers on 4.
        (its_input, self.commands), (self.answers, its_output) = os.pipe(), os.pipe()
        files = [(os.POSIX_SPAWN_DUP2, its_input, 100), (os.POSIX_SPAWN_DUP2, its_output, 4)]
        files += [(os.POSIX_SPAWN_DUP2, 100, 3), (os.POSIX_SPAWN_CLOSE, 100)]
        files += [(os.POSIX_SPAWN_OPEN, out, os.devnull, os.O_WRONLY, 0) for out in (1, 2)]
        environment = {**os.environ, "TMPDIR": self.profile}
        self.process = os.posix_spawn(
            CHROMIUM, [CHROMIUM, *flags], environment, file_actions=files, setpgroup=0
        )
        os.close(its_input)
        os.close(its_output)
        self.unread, self.last_id = b"", 0

    def kill(self):
        os.killpg(self.process, signal.SIGKILL)
        os.waitpid(self.process, 0)
        os.close(self.commands)
        os.close(self.answers)

    def crash(self):
        self.kill()
        time.sleep(1)  # Its other processes may still hold the profile's locks.
        self.start()

    def send(self, method, session=None, **params):
        self.last_id += 1
        command = {"id": self.last_id, "method": method, "params": params}
        if session:
            command["sessionId"] = session
        os.write(self.commands, json.dumps(command).encode() + b"\0")
        while True:
            answer = self.receive()
            if answer.get("id") == self.last_id:
                if "error" in answer:
                    raise RuntimeError(f"{method}: {answer['error']}")
                return answer["result"]

    def receive(self):
        while b"\0" not in self.unread:
            is_ready = select.select([self.answers], [], [], PATIENCE_SECONDS)[0]
            more = os.read(self.answers, 1 << 20) if is_ready else b""
            if not more:
                raise RuntimeError("Chromium stopped answering")
            self.unread += more
        message, self.unread = self.unread.split(b"\0", 1)
        return json.loads(message)

    def open(self, query):
        tab = Tab(self)
        tab.visit(query)
        return tab


class Tab:
    def __init__(self, browser):
        self.browser = browser
        self.target = browser.send("Target.createTarget", url="about:blank")["targetId"]
        attached = browser.send("Target.attachToTarget", targetId=self.target, flatten=True)
        self.session = attached["sessionId"]
        self.screen = None
        self.send("Page.enable")
        self.send("Page.addScriptToEvaluateOnNewDocument", source=CLOCK)

    def send(self, method, **params):
        return self.browser.send(method, self.session, **params)

    def run(self, script):
        answer = self.send(
            "Runtime.evaluate", expression=script, awaitPromise=True, returnByValue=True
        )
        if "exceptionDetails" in answer:
            raise RuntimeError(answer["result"].get("description"))
        return answer["result"].get("value")

    def wait_until(self, condition, seconds=PATIENCE_SECONDS):
        deadline = time.monotonic() + seconds
        while not self.run(f"Boolean({condition})"):
            if time.monotonic() > deadline:
                raise TimeoutError(f"never true: {condition}")
            time.sleep(0.02)

    def settle(self):
        self.run("new Promise(done => requestAnimationFrame(() => requestAnimationFrame(done)))")

    def visit(self, query):
        self.run("window.isOld = true")
        self.send("Page.navigate", url=site_address() + query)
        self.wait_until("!window.isOld && document.querySelector('.panel')")
        self.settle()

    def set_screen(self, screen):
        """A screen with no touch has a scroll bar, which takes some of its width."""
        if self.screen is None or screen.font != self.screen.font:
            self.send("Page.setFontSizes", fontSizes={"standard": screen.font})
        if self.screen is None or screen.has_touch != self.screen.has_touch:
            self.send("Emulation.setTouchEmulationEnabled", enabled=screen.has_touch)
        self.send(
            "Emulation.setDeviceMetricsOverride",
            width=screen.width, height=screen.height,
            deviceScaleFactor=screen.pixel_ratio, mobile=screen.has_touch,
        )
        self.screen = screen

    def set_contrast_theme(self, scheme):
        features = {"forced-colors": "active", "prefers-color-scheme": scheme}
        listed = [{"name": name, "value": value} for name, value in features.items()]
        self.send("Emulation.setEmulatedMedia", features=listed)

    def pixels(self):
        """What the window shows once its fades are over, as rows of red, green, blue and opacity."""
        self.run("document.getAnimations().forEach(animation => animation.finish())")
        png = self.send("Page.captureScreenshot", optimizeForSpeed=True)["data"]
        width, encoded = self.run(f"""(async () => {{
          const picture = await createImageBitmap(new Blob([Uint8Array.fromBase64("{png}")]))
          const canvas = new OffscreenCanvas(picture.width, picture.height).getContext("2d")
          canvas.drawImage(picture, 0, 0)
          const {{data}} = canvas.getImageData(0, 0, picture.width, picture.height)
          return [picture.width, new Uint8Array(data).toBase64()]
        }})()""")
        data = base64.b64decode(encoded)
        return [data[start : start + 4 * width] for start in range(0, len(data), 4 * width)]

    def expect_text(self, selector, wanted):
        """Gives the page time, since what a crash took comes back a moment after it opens."""
        text = f"document.querySelector({json.dumps(selector)})?.textContent"
        try:
            self.wait_until(f"{text} == {json.dumps(wanted)}", seconds=10)
        except TimeoutError:
            raise AssertionError(f"{selector} says {self.run(text)!r}, and not {wanted!r}") from None

    def press(self, label):
        """Clicks a button, after giving it the focus, which scrolls to it as a person would."""
        button = f"""[...document.querySelectorAll("button:enabled")].find(
          button => (button.ariaLabel ?? button.textContent.trim()) == {json.dumps(label)}
        )"""
        self.wait_until(button)
        self.run(f"{button}.focus(); {button}.click()")
        self.settle()

    def wait_for_fog(self):
        self.run("msPerFrame = 250")
        self.wait_until("document.querySelector('#mark')")
        self.run("msPerFrame = 0")

    def mark(self, tick):
        self.run(f"mark.value = {tick}; mark.dispatchEvent(new Event('input', {{bubbles: true}}))")
        self.settle()

    def play_light(self, tick):
        self.wait_for_fog()
        self.mark(tick)
        self.press("Lock it in")
        self.press("Skip the wait")

    def drive_home(self, marks):
        for light, tick in enumerate(marks):
            self.play_light(tick)
            self.press("Drive on" if light < 6 else "Head home")

    def share_with_copy_refused(self):
        """Returns all that the page then says."""
        self.run("navigator.clipboard.writeText = navigator.clipboard.write = () => Promise.reject()")
        self.press("Challenge a friend")
        self.wait_until("document.body.textContent.includes('The link is')")
        self.run("document.getAnimations().forEach(animation => animation.finish())")
        return self.run("document.body.innerText")
