# Serves the built page, and drives it in Chromium. The browser takes these presses for a person's,
# and nothing else that a script does, so it allows sound just when it would for her.
import contextlib, fcntl, functools, http.server, json, os, pathlib, shutil, signal, subprocess
import sys, tempfile, threading, time


class Site(http.server.SimpleHTTPRequestHandler):
    def log_message(self, *args):
        pass


class Page:
    def __init__(self, commands, replies):
        self.commands, self.replies, self.unread, self.sent = commands, replies, b"", 0
        self.session = {}
        target = self.call("Target.createTarget", url="about:blank")
        self.session = self.call("Target.attachToTarget", flatten=True, **target)

    def call(self, method, **params):
        self.sent += 1
        command = {"id": self.sent, "method": method, "params": params, **self.session}
        self.commands.write(json.dumps(command).encode() + b"\0")
        self.commands.flush()
        while True:
            while b"\0" not in self.unread:
                self.unread += self.replies.read1() or sys.exit("Chromium has gone")
            text, self.unread = self.unread.split(b"\0", 1)
            reply = json.loads(text)
            if reply.get("id") == self.sent:
                return reply["result"] if "result" in reply else sys.exit(f"{method}: {reply}")

    def run(self, code):
        reply = self.call("Runtime.evaluate", expression=code, awaitPromise=True, returnByValue=True)
        if "exceptionDetails" in reply:
            sys.exit(f"{code}: {reply['result'].get('description')}")
        return reply["result"].get("value")

    def wait_until(self, code, seconds=30):
        deadline = time.monotonic() + seconds
        while not self.run(f"Boolean({code})"):
            if time.monotonic() > deadline:
                sys.exit(f"waited {seconds} s for {code}")
            time.sleep(0.02)

    def middle_of(self, label):
        found = f"window.button?.({json.dumps(label)})"
        self.wait_until(found)
        box = self.run(f"{found}.getBoundingClientRect().toJSON()")
        return {"x": box["x"] + box["width"] / 2, "y": box["y"] + box["height"] / 2}

    def click(self, label, **options):
        place = {**self.middle_of(label), **options}
        for step in ["mousePressed", "mouseReleased"]:
            self.call("Input.dispatchMouseEvent", type=step, button="left", clickCount=1, **place)


# page.js and then `script` run before the page's own.
@contextlib.contextmanager
def open_page(script, flags=()):
    chromium = os.environ.get("CHROME_PATH") or shutil.which("chromium") or sys.exit("no Chromium")
    site = functools.partial(Site, directory=os.environ["SITE"])
    server = http.server.ThreadingHTTPServer(("127.0.0.1", 0), site)
    threading.Thread(target=server.serve_forever, daemon=True).start()

    # Chromium reads its commands from descriptor 3, and replies on 4.
    (its_commands, commands), (replies, its_replies) = os.pipe(), os.pipe()

    def hand_over_pipes():
        moved = [fcntl.fcntl(end, fcntl.F_DUPFD_CLOEXEC, 5) for end in (its_commands, its_replies)]
        for end, place in zip(moved, (3, 4)):
            os.dup2(end, place)

    signal.signal(signal.SIGALRM, lambda *_: sys.exit("the page took over two minutes"))
    signal.alarm(120)
    with tempfile.TemporaryDirectory(ignore_cleanup_errors=True) as profile:
        browser = subprocess.Popen(
            [chromium, "--headless", "--no-sandbox", f"--user-data-dir={profile}",
             "--remote-debugging-pipe", "--window-size=1200,900", *flags],
            preexec_fn=hand_over_pipes, close_fds=False, stderr=subprocess.DEVNULL,
        )
        os.close(its_commands)
        os.close(its_replies)
        try:
            page = Page(open(commands, "wb"), open(replies, "rb"))
            page.call("Page.enable")
            for source in [pathlib.Path(__file__).with_name("page.js").read_text(), script]:
                page.call("Page.addScriptToEvaluateOnNewDocument", source=source)
            page.call("Page.navigate", url=f"http://127.0.0.1:{server.server_port}/")
            yield page
        finally:
            signal.alarm(0)
            browser.terminate()
            browser.wait()
            server.shutdown()
