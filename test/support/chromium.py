"""Drives a real Chromium by its debugging pipe, for what a scene's tab can't show."""
import json, os, select, shutil, subprocess, sys, time
import server

program = shutil.which("chromium") or shutil.which("chromium-browser") or shutil.which("google-chrome")

def skip_if_missing():
    if program is None:
        with open(os.environ["SKIP_FILE"], "w") as reason:
            reason.write("Chromium isn't installed")
        sys.exit(0)

# Finds the middle of the control or label that has these words, if it's ready to be pressed.
FIND = """words => {
  for (const found of document.querySelectorAll("a, button, label, input, [role=option], [role=menuitem]")) {
    const names = [found.ariaLabel, found.placeholder, found.innerText.trim(), found.innerText.split("\\n")[0].trim()]
    if (!names.includes(words) || found.closest("[aria-busy=true]")) continue
    const control = found.control ?? found
    control.scrollIntoView({ block: "center", behavior: "instant" })
    const box = control.getBoundingClientRect(), x = box.x + box.width / 2, y = box.y + box.height / 2
    if (control.contains(document.elementFromPoint(x, y))) return { x, y }
  }
}"""

class Chromium:
    """A browser with one tab, which keeps its profile in the folder that it's given."""

    def __init__(self, profile):
        (commands, self.commands), (self.replies, replies) = os.pipe(), os.pipe()

        # Its sandbox won't start in most containers, and it only ever opens this app.
        flags = ["--headless", "--no-sandbox", "--remote-debugging-pipe", f"--user-data-dir={profile}",
                 "--no-first-run", "--disable-background-networking", "--window-size=1280,900"]

        # It reads commands from descriptor 3, and replies on 4.
        self.process = subprocess.Popen(
            ["sh", "-c", 'exec "$@" 3<&0 4>&1 </dev/null >/dev/null', "sh", program, *flags, "about:blank"],
            stdin=commands, stdout=replies, stderr=subprocess.DEVNULL)
        os.close(commands)
        os.close(replies)
        self.unread, self.last_id, self.session, self.events = b"", 0, None, []

    def __enter__(self):
        tab = self.wait_for("a tab", self.tabs)[0]
        self.session = self.send("Target.attachToTarget", targetId=tab["targetId"], flatten=True)["sessionId"]
        self.send("Page.enable")
        return self

    def __exit__(self, *_):
        try:
            self.session = None
            self.post("Browser.close")
            self.process.wait(60)
        finally:
            self.process.kill()

    def post(self, method, **params):
        self.last_id += 1
        message = {"id": self.last_id, "method": method, "params": params}
        if self.session:
            message["sessionId"] = self.session
        os.write(self.commands, json.dumps(message).encode() + b"\0")
        return self.last_id

    def send(self, method, **params):
        """Returns the result, or None if it's refused, as it may be while a page loads."""
        sent_id = self.post(method, **params)
        while True:
            while b"\0" not in self.unread:
                assert select.select([self.replies], [], [], 60)[0], f"Chromium didn't answer {method}"
                more = os.read(self.replies, 1 << 16)
                assert more, "Chromium has stopped"
                self.unread += more
            text, self.unread = self.unread.split(b"\0", 1)
            message = json.loads(text)
            if message.get("id") == sent_id:
                return message.get("result")
            if "method" in message:
                self.events.append(message)

            # The page stands still until the browser's own question is answered.
            if message.get("method") == "Page.javascriptDialogOpening":
                self.post("Page.handleJavaScriptDialog", accept=True)

    def heard(self, method):
        return [event["params"] for event in self.events if event["method"] == method]

    def tabs(self):
        return [target for target in self.send("Target.getTargets")["targetInfos"] if target["type"] == "page"]

    def evaluate(self, expression):
        reply = self.send("Runtime.evaluate", expression=expression, returnByValue=True)
        return reply and reply["result"].get("value")

    def screen(self):
        return self.evaluate("document.body?.innerText") or ""

    def wait_for(self, what, attempt):
        for _ in range(300):
            if found := attempt():
                return found
            time.sleep(0.1)
        raise AssertionError(f"waited for {what}, on a page that shows:\n{self.screen()}")

    def wait_for_text(self, words):
        self.wait_for(words, lambda: words in self.screen())

    def click_at(self, x, y):
        for kind in ["mouseMoved", "mousePressed", "mouseReleased"]:
            self.send("Input.dispatchMouseEvent", type=kind, x=x, y=y, button="left", clickCount=1)

    def click(self, words):
        # The page drops a click on a control that has only just appeared or moved.
        def settled():
            point = self.evaluate(f"({FIND})({json.dumps(words)})")
            time.sleep(0.8)
            return point == self.evaluate(f"({FIND})({json.dumps(words)})") and point

        self.click_at(**self.wait_for(words, settled))

    def type(self, label, text):
        self.click(label)
        self.send("Input.insertText", text=text)
        assert text in self.evaluate("document.activeElement.value"), label

    def visit(self, path):
        self.send("Page.navigate", url=server.url + path)

    def sign_in(self, name, path):
        self.visit(path)
        self.type("Email", f"{name}@example.com")
        self.type("Password", server.PASSWORD)
        self.click("Sign in")
        self.wait_for_text("Sign out")
