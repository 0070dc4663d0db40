# A tab in Chromium, for what a scene's tab can't do, such as sending a file over a slow link.
import contextlib
import json
import os
import shutil
import subprocess
import tempfile
import time

PATH = shutil.which("chromium") or shutil.which("chromium-browser") or shutil.which("google-chrome")


class Tab:
    def __init__(self, process):
        self.process, self.unread, self.calls, self.session = process, b"", 0, {}
        target = self.call("Target.createTarget", url="about:blank", width=1280, height=1200, newWindow=True)
        self.session = self.call("Target.attachToTarget", flatten=True, **target)
        self.call("Network.enable")

    def call(self, method, **params):
        self.calls += 1
        message = {"id": self.calls, "method": method, "params": params, **self.session}
        self.process.stdin.write(json.dumps(message).encode() + b"\0")
        while True:
            while b"\0" not in self.unread:
                more = self.process.stdout.read(1 << 16)
                assert more, "Chromium has stopped"
                self.unread += more
            answer, self.unread = self.unread.split(b"\0", 1)
            answer = json.loads(answer)
            if answer.get("id") == self.calls:
                assert "error" not in answer, (method, answer)
                return answer["result"]

    def value(self, script):
        return self.call("Runtime.evaluate", expression=script, returnByValue=True)["result"].get("value")

    def wait_for(self, script):
        for _ in range(300):
            if found := self.value(script):
                return found
            time.sleep(0.1)
        raise AssertionError(f"{script} never held of: {self.value('document.body.innerText')}")

    def wait_for_text(self, text):
        self.wait_for(f"document.body.innerText.includes({json.dumps(text)})")

    def visit(self, url, cookie):
        name, value = cookie.split("=", 1)
        self.call("Network.setCookie", name=name, value=value, url=url)
        self.call("Page.navigate", url=url)
        self.wait_for("location.protocol == 'http:' && document.readyState == 'complete'")

    # The page drops a press that comes within half a second of one that saved something.
    def click(self, label):
        time.sleep(0.7)
        x, y = self.wait_for(f"""(() => {{
            const control = [...document.querySelectorAll("button, [role=menuitem], label")].find(it =>
                (it.ariaLabel ?? it.innerText.trim()) == {json.dumps(label)} && it.checkVisibility() && !it.disabled)
            control?.scrollIntoView({{ block: "center", behavior: "instant" }})
            const box = control?.getBoundingClientRect()
            return box && [box.x + box.width / 2, box.y + box.height / 2]
        }})()""")
        for kind in ["mousePressed", "mouseReleased"]:
            self.call("Input.dispatchMouseEvent", type=kind, x=x, y=y, button="left", clickCount=1)

    def type(self, label, text):
        self.click(label)
        self.value("document.activeElement.select()")
        self.call("Input.insertText", text=text)

    def choose_file(self, path):
        field = self.call("Runtime.evaluate", expression="document.querySelector('input[type=file]')")
        self.call("DOM.setFileInputFiles", files=[os.path.abspath(path)], objectId=field["result"]["objectId"])

    # -1 takes the limit off.
    def limit_upload(self, bytes_a_second):
        self.call(
            "Network.emulateNetworkConditions",
            offline=False, latency=0, downloadThroughput=-1, uploadThroughput=bytes_a_second,
        )


@contextlib.contextmanager
def new_tab():
    with tempfile.TemporaryDirectory(ignore_cleanup_errors=True) as profile:
        flags = ["--headless", "--remote-debugging-pipe", "--disable-background-networking", f"--user-data-dir={profile}"]
        if os.environ.get("STET_NO_BROWSER_SANDBOX"):
            flags.append("--no-sandbox")

        # Chromium takes its commands on descriptor 3, and answers on 4.
        command = ["sh", "-c", 'exec "$@" 3<&0 4>&1 </dev/null >/dev/null 2>&1', "sh", PATH, *flags]
        with subprocess.Popen(command, stdin=subprocess.PIPE, stdout=subprocess.PIPE, bufsize=0) as process:
            try:
                yield Tab(process)
            finally:
                process.terminate()
