"""Serves the built site on the loopback address, and drives it in a real Chromium."""
import fcntl
import http.server
import json
import os
import shutil
import subprocess
import tempfile
import threading
import time
from pathlib import Path

HERE = Path(__file__).parent

# The chart that the page has saved, in JavaScript.
SAVED = "localStorage['piano-chart']"


class Site(http.server.SimpleHTTPRequestHandler):
    def __init__(self, *request):
        super().__init__(*request, directory=os.environ["SITE"])

    def translate_path(self, path):
        return str(HERE / "recorder.js") if path == "/recorder.js" else super().translate_path(path)

    def log_message(self, *_):
        pass


def find_chromium():
    names = [os.getenv("CHROME"), os.getenv("CHROME_PATH"), "chromium", "chromium-browser", "google-chrome"]
    for name in filter(None, names):
        if shutil.which(name):
            return name
    raise RuntimeError("Chromium isn't on the PATH, or named by CHROME_PATH.")


def code_of(key):
    """Where a letter, a digit or a named key is on a US keyboard."""
    return key if len(key) > 1 else f"Digit{key}" if key.isdigit() else f"Key{key.upper()}"


class Browser:
    def __init__(self):
        self.server = http.server.ThreadingHTTPServer(("127.0.0.1", 0), Site)
        threading.Thread(target=self.server.serve_forever, daemon=True).start()
        self.profile = tempfile.TemporaryDirectory(ignore_cleanup_errors=True)
        their_input, commands = os.pipe()
        replies, their_output = os.pipe()

        # Chromium takes commands on descriptor 3, answers on 4, and quits when they're closed.
        def hand_over_pipes():
            spares = [fcntl.fcntl(end, fcntl.F_DUPFD_CLOEXEC, 5) for end in (their_input, their_output)]
            os.dup2(spares[0], 3)
            os.dup2(spares[1], 4)

        flags = ["--headless", "--remote-debugging-pipe", "--mute-audio", "--window-size=1280,900",
                 "--disable-background-networking", f"--user-data-dir={self.profile.name}"]
        if os.geteuid() == 0:
            flags.append("--no-sandbox")  # Chromium has no sandbox for root.
        self.process = subprocess.Popen([find_chromium(), *flags], preexec_fn=hand_over_pipes,
                                        close_fds=False, stderr=subprocess.DEVNULL)
        os.close(their_input)
        os.close(their_output)
        self.commands, self.replies = open(commands, "wb"), open(replies, "rb")
        self.unread, self.count = b"", 0

    def call(self, method, session=None, **params):
        self.count += 1
        command = {"id": self.count, "method": method, "params": params}
        if session:
            command["sessionId"] = session
        self.commands.write(json.dumps(command).encode() + b"\0")
        self.commands.flush()
        while (reply := self.next_reply()).get("id") != self.count:
            pass
        assert "error" not in reply, reply
        return reply["result"]

    def next_reply(self):
        while b"\0" not in self.unread:
            more = self.replies.read1(1 << 20)
            assert more, "Chromium has quit."
            self.unread += more
        reply, self.unread = self.unread.split(b"\0", 1)
        return json.loads(reply)

    def close(self):
        self.commands.close()
        self.process.wait()
        self.replies.close()
        self.server.shutdown()
        self.server.server_close()
        self.profile.cleanup()


class Tab:
    """A new visitor's tab, with a chart already in the piano."""

    def __init__(self, browser, chart, prelude=""):
        self.browser = browser
        self.visitor = browser.call("Target.createBrowserContext")
        target = browser.call("Target.createTarget", url="about:blank", **self.visitor)
        self.session = browser.call("Target.attachToTarget", flatten=True, **target)["sessionId"]
        self.is_shift_down = False
        saving = f"{SAVED} = {json.dumps(chart)};"
        self.call("Page.enable")
        self.call("Page.addScriptToEvaluateOnNewDocument", source=prelude + saving)
        self.call("Page.navigate", url=f"http://127.0.0.1:{browser.server.server_port}/")

        # The title is an example's until the page's script has read the saved chart.
        self.wait_for("document.querySelector('[aria-label=Title]')?.value == 'Untitled'")

    def call(self, method, **params):
        return self.browser.call(method, self.session, **params)

    def run(self, script):
        answer = self.call("Runtime.evaluate", expression=script, returnByValue=True)
        assert "exceptionDetails" not in answer, answer
        return answer["result"].get("value")

    def wait_for(self, condition):
        deadline = time.monotonic() + 30
        while not self.run(condition):
            assert time.monotonic() < deadline, f"This never came true: {condition}"
            time.sleep(0.02)

    def saved(self):
        return self.run(SAVED)

    def saved_lines(self, *starts):
        """The saved chart's lines that begin with any of these words, with single spaces."""
        return [" ".join(line.split()) for line in self.saved().splitlines() if line.startswith(starts)]

    def saved_rows(self):
        return self.saved_lines("Bolt", "Rubber", "Paper")

    def focus(self, selector):
        self.run(f"document.querySelector({json.dumps(selector)}).focus()")

    def click(self, label):
        place = self.run(f"""{{
          const button = [...document.querySelectorAll("button")]
            .find(button => (button.ariaLabel ?? button.textContent) == {json.dumps(label)});
          button.scrollIntoView({{ block: "center", behavior: "instant" }});
          const box = button.getBoundingClientRect();
          ({{ x: box.x + box.width / 2, y: box.y + box.height / 2 }});
        }}""")
        for event in "mousePressed", "mouseReleased":
            self.call("Input.dispatchMouseEvent", type=event, button="left", clickCount=1,
                      modifiers=self.modifiers(), **place)

    def press(self, key, code=None):
        for event in "keyDown", "keyUp":
            self.key_event(event, key, code or code_of(key))

    def hold_shift(self, is_down):
        self.is_shift_down = is_down
        self.key_event("keyDown" if is_down else "keyUp", "Shift", "ShiftLeft")

    def key_event(self, event, key, code):
        self.call("Input.dispatchKeyEvent", type=event, key=key, code=code, modifiers=self.modifiers())

    def modifiers(self):
        return 8 if self.is_shift_down else 0

    def close(self):
        self.browser.call("Target.disposeBrowserContext", **self.visitor)
