#!/usr/bin/env python3
"""Hand-ins get one list, the same as with Ctrl+V, however they arrive in Class results.

A page test can only type or paste, so this drives the built site through Chromium's own protocol.
"""
import fcntl, functools, http.server, json, os, pathlib, shutil, signal, subprocess, sys, tempfile, threading, time

# Ana's results, Ben's, and Ana's again with another guess. To remake them, from the project's top:
#     stet eval -v site/src/pupils.tests 'ana_twice()' | sed '1,2d; $d; s/^ *//' > test/hand_ins.txt
HAND_INS = pathlib.Path(__file__).with_name("hand_ins.txt").read_text(encoding="utf-8").strip()


class Page:
    def __init__(self, chromium, profile):
        (commands, to_browser), (from_browser, answers) = os.pipe(), os.pipe()
        ends = [fcntl.fcntl(end, fcntl.F_DUPFD, 10) for end in (commands, answers)]
        self.browser = subprocess.Popen(
            [chromium, "--headless", "--no-sandbox", "--remote-debugging-pipe", f"--user-data-dir={profile}"],
            preexec_fn=lambda: (os.dup2(ends[0], 3), os.dup2(ends[1], 4)),
            close_fds=False,
            stderr=subprocess.DEVNULL,
        )
        self.commands, self.answers = open(to_browser, "wb"), open(from_browser, "rb")
        self.session = {}
        target = self.call("Target.createTarget", url="about:blank")
        self.session = self.call("Target.attachToTarget", **target, flatten=True)

    def call(self, method, **params):
        self.commands.write(json.dumps({"id": 1, "method": method, "params": params, **self.session}).encode() + b"\0")
        self.commands.flush()
        while True:
            answer = json.loads(b"".join(iter(lambda: self.answers.read(1), b"\0")))
            if "id" in answer:
                return answer["result"]

    def run(self, script):
        return self.call("Runtime.evaluate", expression=script, returnByValue=True)["result"].get("value")

    def open_empty_class(self, site):
        self.call("Page.navigate", url="about:blank")
        self.call("Storage.clearDataForOrigin", origin=site, storageTypes="local_storage")
        self.call("Page.navigate", url=f"{site}/#class")
        while not self.run("window.field = document.getElementById('hand-ins'); field.focus(); true"):
            time.sleep(0.05)

    # The list, and then what the field holds.
    def shown(self):
        time.sleep(0.5)
        return self.run("[...document.querySelectorAll('.receipts li')].map(it => it.innerText).concat(field.value)")

    def paste(self, text):
        self.run(f"""{{
          const clipboardData = new DataTransfer();
          clipboardData.setData('text/plain', {json.dumps(text)});
          field.dispatchEvent(new ClipboardEvent('paste', {{ clipboardData, bubbles: true, cancelable: true }}));
        }}""")

    def insert(self, text):
        self.call("Input.insertText", text=text)

    # Chromium abandons a composition that ends with a line break, so the text would arrive twice.
    def compose(self, text):
        self.call("Input.imeSetComposition", text=text, selectionStart=len(text), selectionEnd=len(text))
        time.sleep(0.5)
        self.insert(text)

    # As a browser's extension would.
    def fill(self, text):
        self.run(f"document.execCommand('insertText', false, {json.dumps(text)})")

    def drop(self, text):
        x, y = self.run("field.scrollIntoView({ block: 'center', behavior: 'instant' }); (it => [it.x + 20, it.y + 20])(field.getBoundingClientRect())")
        data = {"items": [{"mimeType": "text/plain", "data": text}], "dragOperationsMask": 1}
        for step in ["dragEnter", "dragOver", "drop"]:
            self.call("Input.dispatchDragEvent", type=step, x=x, y=y, data=data)


class Files(http.server.SimpleHTTPRequestHandler):
    def log_message(*_):
        pass


def lists_by(way, page, site):
    page.open_empty_class(site)
    lists = []
    for text in [HAND_INS, "\n ", HAND_INS, "Hello"]:
        way(text)
        lists.append(page.shown())
    return lists


def check(page, site):
    pasted = lists_by(page.paste, page, site)
    assert [line[:12] for line in pasted[0]] == ["Added Ana, w", "Added Ben, w", "Refused: Ana", ""], pasted[0]
    for way in [page.insert, page.compose, page.fill, page.drop]:
        lists = lists_by(way, page, site)
        assert lists == pasted, f"{way.__name__} gave {lists}"


signal.signal(signal.SIGALRM, lambda *_: sys.exit("It took over three minutes."))
signal.alarm(180)
server = http.server.ThreadingHTTPServer(("127.0.0.1", 0), functools.partial(Files, directory=os.environ["SITE"]))
threading.Thread(target=server.serve_forever, daemon=True).start()
with tempfile.TemporaryDirectory(ignore_cleanup_errors=True) as profile:
    page = Page(os.environ.get("CHROME_PATH") or shutil.which("chromium") or "google-chrome", profile)
    try:
        check(page, f"http://127.0.0.1:{server.server_port}")
    finally:
        page.browser.terminate()
        page.browser.wait()
