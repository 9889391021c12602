#!/usr/bin/env python3
# Opens the built page in Chromium with listen.js added, and checks what comes out of Web Audio.
import http.server, json, os, pathlib, queue, shutil, subprocess, sys, tempfile, threading

site = pathlib.Path(os.environ["SITE"])
listener = pathlib.Path(__file__).with_suffix(".js")
reports = queue.Queue()


class Site(http.server.SimpleHTTPRequestHandler):
    def __init__(self, *args):
        super().__init__(*args, directory=site)

    def do_GET(self):
        if self.path == "/":
            page = (site / "index.html").read_text()
            self.reply("text/html", page.replace("<head>", '<head><script src="/listen.js"></script>'))
        elif self.path == "/listen.js":
            self.reply("text/javascript", listener.read_text())
        else:
            super().do_GET()

    def do_POST(self):
        reports.put(json.loads(self.rfile.read(int(self.headers["Content-Length"]))))
        self.reply("text/plain", "")

    def reply(self, content_type, text):
        self.send_response(200)
        self.send_header("Content-Type", content_type + "; charset=utf-8")
        self.end_headers()
        self.wfile.write(text.encode())

    def log_message(self, *args):
        pass


def listen():
    chromium = os.environ.get("CHROME_PATH") or shutil.which("chromium") or sys.exit("no Chromium")
    server = http.server.ThreadingHTTPServer(("127.0.0.1", 0), Site)
    threading.Thread(target=server.serve_forever, daemon=True).start()
    with tempfile.TemporaryDirectory(ignore_cleanup_errors=True) as profile:
        browser = subprocess.Popen(
            [chromium, "--headless", "--no-sandbox", f"--user-data-dir={profile}",
             "--remote-debugging-port=0", f"http://127.0.0.1:{server.server_port}/"],
            stderr=subprocess.DEVNULL,
        )
        try:
            return reports.get(timeout=120)
        finally:
            browser.terminate()
            browser.wait()


report = listen()
if "error" in report:
    sys.exit(report["error"])

# She joins at 1,000 ms, and claps at 1,400. Every opening has a sound on each of its first three
# beats, which are 640 ms apart and follow four of lead-in. She pauses after the first, stamps at
# 4,520, and carries on at 5,000, which starts the opening over. She stamps again at 6,000, on a
# Russian keyboard.
expected = [1400, 3560, 4520, 6000, 7560, 8200, 8840]
heard = report["sounds"]

# The limiter holds a sound back by 6 ms, and a stamp takes a few more to grow loud.
if len(heard) != len(expected) or any(not 0 <= at - due <= 25 for at, due in zip(heard, expected)):
    sys.exit(f"expected sounds at {expected} ms, and heard them at {heard}")
