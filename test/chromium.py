"""Drives Chromium over its debugging pipe, for what Stet's own tabs can't do: a contrast theme."""
import json
import os
import shutil
import subprocess
import sys

from built_server import URL, wait_for


def find_chromium():
    names = [os.environ.get("CHROME"), os.environ.get("CHROME_PATH"), "chromium", "chromium-browser", "google-chrome"]
    for name in names:
        if path := name and shutil.which(name):
            return path
    with open(os.environ["SKIP_FILE"], "w") as reason:
        reason.write("Chromium isn't installed.")
    sys.exit(0)


class Tab:
    def __init__(self):
        flags = ["--headless", "--remote-debugging-pipe", "--hide-scrollbars", f"--user-data-dir={os.getcwd()}/profile"]
        if os.environ.get("STET_NO_BROWSER_SANDBOX"):
            flags.append("--no-sandbox")

        # Chromium reads its commands from descriptor 3, and answers on 4.
        command = ["sh", "-c", 'exec "$@" 3<&0 4>&1 </dev/null >chromium.log 2>&1', "sh", find_chromium(), *flags]
        self.process = subprocess.Popen(command, stdin=subprocess.PIPE, stdout=subprocess.PIPE)
        self.session, self.last_id, self.unread = {}, 0, b""
        target = self.send("Target.createTarget", url="about:blank")
        self.session = self.send("Target.attachToTarget", flatten=True, **target)
        self.send("Emulation.setDeviceMetricsOverride", width=1280, height=3000, deviceScaleFactor=1, mobile=False)

    def __enter__(self):
        return self

    def __exit__(self, *_):
        self.process.stdin.close()
        self.process.wait(60)

    def send(self, method, **params):
        self.last_id += 1
        message = {"id": self.last_id, "method": method, "params": params, **self.session}
        self.process.stdin.write(json.dumps(message).encode() + b"\0")
        self.process.stdin.flush()
        while True:
            while b"\0" not in self.unread:
                more = self.process.stdout.read1()
                assert more, "Chromium has stopped"
                self.unread += more
            reply, _, self.unread = self.unread.partition(b"\0")
            if (reply := json.loads(reply)).get("id") == self.last_id:
                assert "error" not in reply, reply
                return reply["result"]

    def run(self, script):
        reply = self.send("Runtime.evaluate", expression=script, returnByValue=True, awaitPromise=True)
        assert "exceptionDetails" not in reply, reply
        return reply["result"].get("value")

    def each(self, selector, expression):
        """Works out the expression for each element that matches, which it calls `it`."""
        return self.run(f"[...document.querySelectorAll({json.dumps(selector)})].map(it => {expression})")

    def settle(self):
        self.run("new Promise(done => requestAnimationFrame(() => requestAnimationFrame(done)))")
        self.run("document.getAnimations().forEach(it => it instanceof CSSTransition && it.finish())")

    def set_theme(self, scheme, is_contrast):
        features = {"prefers-color-scheme": scheme, "forced-colors": "active" if is_contrast else "none"}
        self.send("Emulation.setEmulatedMedia", features=[{"name": name, "value": features[name]} for name in features])

    def visit(self, person, path, until):
        name, value = person.cookie.split("=", 1)
        self.send("Network.setCookie", name=name, value=value, url=URL)
        self.send("Page.navigate", url=URL + path)

        # The server draws a screen before the script that works its buttons has come.
        wait_for(lambda: self.run("document.readyState") == "complete")
        wait_for(lambda: self.each(until, "true"))
        self.settle()

    def boxes(self, selector):
        return self.each(selector, "it.getBoundingClientRect().toJSON()")

    def click(self, selector):
        [box] = wait_for(lambda: self.boxes(selector))
        for event in ["mouseMoved", "mousePressed", "mouseReleased"]:
            x, y = middle(box)
            self.send("Input.dispatchMouseEvent", type=event, x=x, y=y, button="left", clickCount=1)
        self.settle()

    def pixels(self, box):
        """The colors that are drawn in a box, row by row. The page decodes the screenshot."""
        clip = {side: round(box[side]) for side in ["x", "y", "width", "height"]}
        png = self.send("Page.captureScreenshot", clip={**clip, "scale": 1}, optimizeForSpeed=True)["data"]
        values = self.run(f"""(async () => {{
            const image = await createImageBitmap(new Blob([Uint8Array.from(atob("{png}"), it => it.charCodeAt())]))
            const pen = new OffscreenCanvas(image.width, image.height).getContext("2d")
            pen.drawImage(image, 0, 0)
            return [...pen.getImageData(0, 0, image.width, image.height).data]
        }})()""")
        return [tuple(values[at : at + 3]) for at in range(0, len(values), 4)]

    def color_at(self, x, y):
        return self.pixels({"x": int(x), "y": int(y), "width": 1, "height": 1})[0]


def middle(box):
    return box["x"] + box["width"] / 2, box["y"] + box["height"] / 2


def contrast(one, other):
    """WCAG's ratio, from 1 to 21. It asks for 4.5 of text, and 3 of a control's state."""

    def luminance(color):
        linear = [part / 255 / 12.92 if part <= 10 else ((part / 255 + 0.055) / 1.055) ** 2.4 for part in color]
        return 0.2126 * linear[0] + 0.7152 * linear[1] + 0.0722 * linear[2]

    darker, lighter = sorted([luminance(one), luminance(other)])
    return (lighter + 0.05) / (darker + 0.05)
