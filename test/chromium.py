"""One tab of Chromium, for what a scene can't ask, such as where a letter is drawn."""
import json
import os
import shutil
import subprocess

from built_server import URL, eventually

PROGRAM = os.environ.get("CHROME_PATH") or shutil.which("chromium") or shutil.which("google-chrome")


class Tab:
    def __enter__(self):
        # Chromium reads its commands from descriptor 3, and replies on 4.
        self.browser = subprocess.Popen(
            ["sh", "-c", 'exec "$@" 3<&0 4>&1 >chromium.log 2>&1', "sh", PROGRAM, "--headless", "--no-sandbox"]
            + ["--remote-debugging-pipe", "--user-data-dir=profile", "--window-size=1280,800"],
            stdin=subprocess.PIPE,
            stdout=subprocess.PIPE,
        )
        self.session, self.count = {}, 0
        target = self.send("Target.createTarget", url="about:blank")
        self.session = self.send("Target.attachToTarget", **target, flatten=True)
        return self

    def __exit__(self, *_):
        self.browser.terminate()
        self.browser.wait()

    def send(self, method, **params):
        self.count += 1
        command = dict(self.session, id=self.count, method=method, params=params)
        self.browser.stdin.write(json.dumps(command).encode() + b"\0")
        self.browser.stdin.flush()
        while True:
            reply = json.loads(b"".join(iter(lambda: self.browser.stdout.read(1).strip(b"\0"), b"")))
            if reply.get("id") == self.count:
                assert "error" not in reply, reply
                return reply["result"]

    def run(self, function, *arguments):
        reply = self.send("Runtime.evaluate", expression=f"({function})(...{json.dumps(arguments)})", returnByValue=True)
        assert "exceptionDetails" not in reply, reply
        return reply["result"].get("value")

    def open(self, person, path):
        for cookie in person.cookie.split("; "):
            name, value = cookie.split("=", 1)
            self.send("Network.setCookie", name=name, value=value, url=URL, secure=name.startswith("__"))
        self.send("Page.navigate", url=URL + path)
        self.wait_for("main h1")

    def wait_for(self, selector):
        eventually(lambda: self.run("selector => document.querySelector(selector)?.checkVisibility()", selector))

    def click(self, label):
        self.run("label => [...document.querySelectorAll('button')].find(it => it.innerText == label).click()", label)

    def type(self, selector, text):
        self.wait_for(selector)
        self.run("selector => document.querySelector(selector).focus()", selector)
        self.send("Input.insertText", text=text)
