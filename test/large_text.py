#!/usr/bin/env python3
"""Checks the picker on a phone whose default font size is larger.

A page test can't change that setting, so this drives Chromium through its debugging pipe.
"""
import functools, http.server, json, os, shutil, subprocess, sys, tempfile, threading

# Runs in the page, and returns what's wrong.
CHECK = """async size => {
  const all = selector => [...document.querySelectorAll(selector)]
  const frame = () => new Promise(requestAnimationFrame)
  const click = async label => {
    const find = () => all('button').find(it => (it.ariaLabel ?? it.textContent) == label)
    while (!find()) await frame()
    find().click()
    await frame()
  }

  const faults = []
  const holds = (outer, inner) => outer.left <= inner.left + 0.5 && inner.right <= outer.right + 0.5
  const expectWhole = (selector, count, rems) => {
    if (all(selector).length != count) faults.push(`there aren't ${count} of ${selector}`)
    for (const it of all(selector)) {
      const name = it.ariaLabel ?? it.textContent
      const contents = new Range()
      contents.selectNodeContents(it)
      for (let around = it; around; around = around.parentElement) {
        if (!holds(around.getBoundingClientRect(), contents.getBoundingClientRect())) {
          faults.push(`${name} is cut off`)
          break
        }
      }

      if (parseFloat(getComputedStyle(it).fontSize) < rems * size - 0.01) faults.push(`${name} is too small`)
    }
  }

  await click('Plant it in my greenhouse')
  await click('Letter B')
  expectWhole('.chosen li:not(.vacant)', 2, 0.82)
  expectWhole('.chosen button', 2, 0.82)
  expectWhole('.ways [role=tab]', 2, 1.05)
  expectWhole('.tile', 26, 1)
  expectWhole('.choice', 7, 0.9)
  await click('Word finder')
  await click('Words that hold Z')
  expectWhole('.choice', 5, 0.9)
  await click('Take back BRACKEN')
  const left = all('.chosen li:not(.vacant)').map(it => it.textContent).join()
  if (left != 'C → CROZIER') faults.push(`taking back BRACKEN left ${left}`)
  return faults
}"""


class QuietHandler(http.server.SimpleHTTPRequestHandler):
    def log_message(self, *_):
        pass


class Chromium:
    def __init__(self, program, profile):
        # It reads commands from descriptor 3, and answers on 4. Its sandbox can't start as root.
        flags = ["--headless", "--remote-debugging-pipe", f"--user-data-dir={profile}"]
        flags += ["--no-sandbox"] if os.geteuid() == 0 else []
        self.process = subprocess.Popen(
            ["sh", "-c", 'exec "$@" 3<&0 4>&1 </dev/null >/dev/null 2>&1', "sh", program, *flags],
            stdin=subprocess.PIPE, stdout=subprocess.PIPE)

    def receive(self, is_wanted):
        while True:
            text = bytearray()
            while (byte := self.process.stdout.read(1)) != b"\0":
                if not byte:
                    sys.exit("Chromium stopped before it answered.")
                text += byte
            if is_wanted(message := json.loads(text)):
                return message

    def send(self, session, method, **params):
        command = {"id": 1, "method": method, "params": params, **({"sessionId": session} if session else {})}
        self.process.stdin.write(json.dumps(command).encode() + b"\0")
        self.process.stdin.flush()
        return self.receive(lambda message: "id" in message)["result"]

    def faults_at(self, address, width, size):
        context = self.send(None, "Target.createBrowserContext")
        target = self.send(None, "Target.createTarget", url="about:blank", **context)
        tab = self.send(None, "Target.attachToTarget", flatten=True, **target)["sessionId"]
        self.send(tab, "Page.enable")
        self.send(tab, "Page.setFontSizes", fontSizes={"standard": size})
        self.send(tab, "Emulation.setDeviceMetricsOverride", width=width, height=700, deviceScaleFactor=1, mobile=True)
        self.send(tab, "Page.navigate", url=address)
        answer = self.send(tab, "Runtime.evaluate", expression=f"({CHECK})({size})", awaitPromise=True, returnByValue=True)
        self.send(None, "Target.disposeBrowserContext", **context)
        return [answer["result"]["description"]] if "exceptionDetails" in answer else answer["result"]["value"]


def main():
    program = os.environ.get("CHROME_PATH") or shutil.which("chromium")
    if not program:
        with open(os.environ["SKIP_FILE"], "w") as reason:
            reason.write("It needs Chromium.")
        return 0

    handler = functools.partial(QuietHandler, directory=os.environ["SITE"])
    server = http.server.ThreadingHTTPServer(("127.0.0.1", 0), handler)
    threading.Thread(target=server.serve_forever, daemon=True).start()
    address = f"http://127.0.0.1:{server.server_port}/?fern=BRACKEN-4-CROZIER-BRACKEN"

    is_whole = True
    with tempfile.TemporaryDirectory(ignore_cleanup_errors=True) as profile:
        chromium = Chromium(program, profile)
        watchdog = threading.Timer(120, chromium.process.kill)
        watchdog.start()
        try:
            for width, size in [(320, 20), (320, 24), (390, 24)]:
                if faults := chromium.faults_at(address, width, size):
                    print(f"At {width} pixels with size {size}: {'; '.join(faults)}.")
                    is_whole = False
        finally:
            # It quits when its pipe is closed.
            chromium.process.stdin.close()
            chromium.process.wait()
            watchdog.cancel()

    return 0 if is_whole else 1


sys.exit(main())
