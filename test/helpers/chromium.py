"""One tab of a headless Chromium, driven through its DevTools pipe."""
import json
import os
import select
import shutil
import subprocess
import tempfile
import time


class Tab:
    def __enter__(self):
        program = os.environ.get("CHROME") or os.environ.get("CHROME_PATH") or shutil.which("chromium")
        assert program, "Put chromium on PATH, or name it in CHROME_PATH."
        self.profile, self.last_id = tempfile.TemporaryDirectory(ignore_cleanup_errors=True), 0

        # It only opens this app, and its sandbox won't start in a container. The pipe is files 3 and 4.
        flags = ["--headless", "--no-sandbox", "--disable-background-networking", "--no-proxy-server"]
        flags += ["--remote-debugging-pipe", f"--user-data-dir={self.profile.name}"]
        command = ["sh", "-c", 'exec "$@" 3<&0 4>&1 >/dev/null 2>&1', "sh", program, *flags]
        self.process = subprocess.Popen(command, stdin=subprocess.PIPE, stdout=subprocess.PIPE)
        self.context, self.session, self.unread = None, {}, b""
        return self

    def __exit__(self, *_):
        self.process.terminate()
        self.process.wait()
        self.profile.cleanup()

    def send(self, method, **params):
        self.last_id += 1
        request = {"id": self.last_id, "method": method, "params": params, **self.session}
        self.process.stdin.write(json.dumps(request).encode() + b"\0")
        self.process.stdin.flush()
        while (reply := self.receive()).get("id") != self.last_id:
            pass

        assert "error" not in reply, reply
        return reply["result"]

    def receive(self):
        while b"\0" not in self.unread:
            assert select.select([self.process.stdout], [], [], 60)[0], "Chromium didn't answer."
            received = self.process.stdout.read1()
            assert received, "Chromium has stopped."
            self.unread += received

        message, self.unread = self.unread.split(b"\0", 1)
        return json.loads(message)

    def run(self, function, *arguments):
        """Calls a JavaScript function in the page, and returns its result."""
        expression = f"({function})(...{json.dumps(arguments)})"
        reply = self.send("Runtime.evaluate", expression=expression, returnByValue=True, awaitPromise=True)
        assert "exceptionDetails" not in reply, reply
        return reply["result"].get("value")

    def wait_for(self, text):
        deadline = time.monotonic() + 30
        while text not in (shown := self.run("() => document.body?.innerText ?? ''")):
            assert time.monotonic() < deadline, f"{text!r} isn't in {shown!r}"
            time.sleep(0.05)

    def visit(self, address, cookies):
        """Opens the address afresh, with only these cookies."""
        self.session = {}
        if self.context:
            self.send("Target.disposeBrowserContext", **self.context)

        self.context = self.send("Target.createBrowserContext")
        target = self.send("Target.createTarget", url="about:blank", **self.context)
        self.session = self.send("Target.attachToTarget", **target, flatten=True)
        for cookie in cookies:
            self.send("Network.setCookie", url=address, path="/", name=cookie.name, value=cookie.value)

        self.send("Page.navigate", url=address)

    def click(self, label):
        self.run(
            """label => [...document.querySelectorAll("button")]
                .find(button => (button.ariaLabel ?? button.innerText).startsWith(label)).click()""",
            label,
        )

    def set_device(self, width, height, is_touch):
        """A touch screen's scroll bar takes no room, but it only comes or goes when the size changes."""
        self.send("Emulation.setTouchEmulationEnabled", enabled=is_touch)
        self.send("Emulation.setScrollbarsHidden", hidden=is_touch)
        self.send("Emulation.setDeviceMetricsOverride", width=width, height=height, deviceScaleFactor=1, mobile=False)
        assert self.run("() => [innerWidth, matchMedia('(pointer: coarse)').matches]") == [width, is_touch]
