"""Drives one tab of Chromium, to see where it draws each character. A scene can only measure whole
elements."""
import contextlib
import json
import os
import select
import shutil
import subprocess
import sys
import tempfile
import time
from collections import namedtuple

import server

# A block of text or a field. `glyphs` has its characters, other than blank ones, as they're stored.
# `left` and `right` are the edges of the room that it's in.
Block = namedtuple("Block", "left right glyphs")
Glyph = namedtuple("Glyph", "character x y")

ROOT = 'document.querySelector("dialog[open]") ?? document.body'
MEASURE = r"""(root => {
  const isInk = character => !/[\s\p{Cf}\p{Cc}]/u.test(character)
  const blocks = new Map()
  const add = (element, glyph) => {
    const { left, right } = element.parentElement.getBoundingClientRect()
    if (!blocks.has(element)) blocks.set(element, [left, right, []])
    blocks.get(element)[2].push(glyph)
  }

  const walker = document.createTreeWalker(root, NodeFilter.SHOW_TEXT), range = new Range()
  for (let node; node = walker.nextNode();) {
    let block = node.parentElement
    if (block.closest(".sr-only, .avatar, textarea")) continue
    while (["inline", "contents"].includes(getComputedStyle(block).display)) block = block.parentElement
    for (let at = 0; at < node.length; at++) {
      range.setStart(node, at)
      range.setEnd(node, at + 1)
      const box = range.getBoundingClientRect()
      if (!box.width || !isInk(node.data[at])) continue
      add(block, [node.data[at], box.x + box.width / 2, box.y + box.height / 2])
    }
  }

  // A field's characters have no boxes, so each is placed where a click would put the caret by it.
  for (const field of root.querySelectorAll("textarea, input:not([type]), input[type=search]")) {
    if (!field.value || !field.checkVisibility()) continue
    field.scrollIntoView({ block: "center" })
    const box = field.getBoundingClientRect(), style = getComputedStyle(field), points = new Map()
    const height = field.type == "textarea" ? parseFloat(style.lineHeight) : box.height
    const top = field.type == "textarea" ? box.top + parseFloat(style.paddingTop) : box.top
    for (let line = 0; line < field.value.split("\n").length; line++) {
      const y = top + (line + 0.5) * height
      for (let x = box.left + 2; x < box.right - 2; x += 2) {
        const caret = document.caretPositionFromPoint(x, y)
        if (caret?.offsetNode != field) continue
        points.set(caret.offset, [...points.get(caret.offset) ?? [], [x, y]])
      }
    }
    for (let at = 0; at < field.value.length; at++) {
      const near = points.get(at + 1) ?? points.get(at)
      if (near && isInk(field.value[at])) add(field, [field.value[at], ...near[near.length >> 1]])
    }
  }

  return [...blocks.values()]
})"""


class Tab:
    def __init__(self, commands, replies):
        self.commands, self.replies, self.unread, self.count = commands, replies, b"", 0
        self.session = {}
        target = self.send("Target.createTarget", url="about:blank")
        self.session = self.send("Target.attachToTarget", flatten=True, **target)
        self.send("Emulation.setDeviceMetricsOverride", width=1400, height=1000, deviceScaleFactor=1, mobile=False)

    def send(self, method, **params):
        self.count += 1
        message = {"id": self.count, "method": method, "params": params} | self.session
        os.write(self.commands, json.dumps(message).encode() + b"\0")
        while True:
            while b"\0" not in self.unread:
                assert select.select([self.replies], [], [], 60)[0], f"{method} got no reply"
                received = os.read(self.replies, 1 << 20)
                assert received, "Chromium has stopped"
                self.unread += received
            text, self.unread = self.unread.split(b"\0", 1)
            if (reply := json.loads(text)).get("id") == self.count:
                assert "result" in reply, reply
                return reply["result"]

    def evaluate(self, script):
        reply = self.send("Runtime.evaluate", expression=script, returnByValue=True)
        assert "exceptionDetails" not in reply, reply
        return reply["result"].get("value")

    def wait_until(self, script):
        deadline = time.monotonic() + 60
        while not self.evaluate(f"Boolean({script})"):
            assert time.monotonic() < deadline, f"{script} never came true"
            time.sleep(0.05)

    def visit(self, person, address):
        """Opens a screen as that person."""
        # A page that's still open would load itself again once the cookie was someone else's.
        self.send("Page.navigate", url="about:blank")
        self.wait_until("location.href == 'about:blank'")
        for name, value in person.cookies.items():
            self.send("Network.setCookie", url=server.URL, name=name, value=value)
        self.send("Page.navigate", url=server.URL + address)

        # The server's first drawing is marked until the page's script has taken it over.
        self.wait_until("document.readyState == 'complete' && document.querySelector('body:not(:has(#first-draw)) h1')")

    def click(self, label, until, saying=""):
        """Presses the button whose label begins so, and waits for the selector `until` to match
        something that has the text `saying`."""
        button = f"""[...({ROOT}).querySelectorAll("button")]
          .find(it => (it.ariaLabel ?? it.textContent).startsWith({json.dumps(label)}))"""
        self.wait_until(button)
        self.evaluate(f"{button}.click()")
        self.wait_until(f"document.querySelector({json.dumps(until)})?.textContent.includes({json.dumps(saying)})")

    def set_printing(self, is_printing):
        self.send("Emulation.setEmulatedMedia", media="print" if is_printing else "")

    def blocks(self):
        """All the text that's on the screen, or in its dialog if one is open."""
        measured = self.evaluate(f"{MEASURE}({ROOT})")
        return [Block(left, right, [Glyph(*it) for it in glyphs]) for left, right, glyphs in measured]


@contextlib.contextmanager
def open_tab():
    program = os.environ.get("CHROME_PATH") or shutil.which("chromium") or shutil.which("google-chrome")
    if not program:
        with open(os.environ["SKIP_FILE"], "w") as reason:
            reason.write("Chromium isn't installed")
        sys.exit()

    # It reads commands from descriptor 3, and replies on 4.
    command = ["sh", "-c", 'exec "$@" 3<&0 4>&1 >/dev/null', "sh", program, "--headless", "--remote-debugging-pipe"]
    if os.environ.get("STET_NO_BROWSER_SANDBOX"):
        command.append("--no-sandbox")
    with tempfile.TemporaryDirectory(ignore_cleanup_errors=True) as profile:
        command += [f"--user-data-dir={profile}", "--disable-background-networking", "--disable-dev-shm-usage"]
        browser = subprocess.Popen(command, stdin=subprocess.PIPE, stdout=subprocess.PIPE, stderr=subprocess.DEVNULL)
        try:
            yield Tab(browser.stdin.fileno(), browser.stdout.fileno())
        finally:
            browser.terminate()
            browser.wait()
