"""Serves the built site and drives Chromium, for the scripts in this folder."""
import functools, http.server, json, os, shutil, subprocess, sys, tempfile, threading


class Browser:
    def __init__(self, program, profile):
        self.last_id, self.unread, self.session = 0, b"", None
        flags = "--headless --no-sandbox --remote-debugging-pipe --window-size=1280,800"
        self.process = subprocess.Popen(
            ["sh", "-c", f'exec "$0" {flags} --user-data-dir="$1" 3<&0 4>&1 >/dev/null 2>&1', program, profile],
            stdin=subprocess.PIPE, stdout=subprocess.PIPE)

    def call(self, method, **params):
        self.last_id += 1
        message = {"id": self.last_id, "method": method, "params": params}
        if self.session:
            message["sessionId"] = self.session
        self.process.stdin.write(json.dumps(message).encode() + b"\0")
        self.process.stdin.flush()
        reply = self.wait_for(lambda it: it.get("id") == self.last_id)
        return reply["result"]

    def wait_for(self, is_wanted):
        while True:
            while b"\0" not in self.unread:
                self.unread += self.process.stdout.read1() or sys.exit("Chromium has gone.")
            text, self.unread = self.unread.split(b"\0", 1)
            if is_wanted(message := json.loads(text)):
                return message

    def open(self, address):
        self.session = None
        context = self.call("Target.createBrowserContext")
        target = self.call("Target.createTarget", url="about:blank", **context)
        self.session = self.call("Target.attachToTarget", flatten=True, **target)["sessionId"]
        self.call("Page.enable")
        self.call("Page.navigate", url=address)
        self.wait_for(lambda it: it.get("method") == "Page.loadEventFired")

    def run(self, code):
        reply = self.call("Runtime.evaluate", expression=code, awaitPromise=True, returnByValue=True)
        if "exceptionDetails" in reply:
            sys.exit(reply["exceptionDetails"]["exception"]["description"])
        return reply["result"].get("value")


class Quiet(http.server.SimpleHTTPRequestHandler):
    def log_message(self, *_):
        pass


def visit_site(check):
    """Calls check with a Browser and the site's address, or skips the script if there's no Chromium."""
    program = os.environ.get("CHROME_PATH") or os.environ.get("CHROME") or shutil.which("chromium")
    if not program:
        with open(os.environ["SKIP_FILE"], "w") as reason:
            return reason.write("There's no Chromium.")

    server = http.server.ThreadingHTTPServer(
        ("127.0.0.1", 0), functools.partial(Quiet, directory=os.environ["SITE"]))
    threading.Thread(target=server.serve_forever, daemon=True).start()
    with tempfile.TemporaryDirectory(ignore_cleanup_errors=True) as profile:
        browser = Browser(program, profile)
        try:
            check(browser, f"http://127.0.0.1:{server.server_port}/")
        finally:
            browser.process.terminate()
            browser.process.wait()
