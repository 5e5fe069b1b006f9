"""Prints a page of the site in Chromium, and reads back the text on each sheet."""
import base64
import contextlib
import functools
import itertools
import json
import os
import re
import shutil
import subprocess
import unicodedata
import zlib

from built_server import URL, wait_for

CHROMIUM = os.environ.get("CHROME") or os.environ.get("CHROME_PATH") or shutil.which("chromium")
CM = 1 / 2.54  # Chromium measures paper in inches.
A4 = dict(paperWidth=21 * CM, paperHeight=29.7 * CM, marginTop=CM, marginBottom=CM, marginLeft=CM, marginRight=CM)


@contextlib.contextmanager
def running_printer():
    """Starts Chromium, which takes commands on descriptor 3 and answers on 4, and stops it afterward."""
    flags = ["--headless", "--remote-debugging-pipe", "--user-data-dir=profile"]
    if os.environ.get("STET_NO_BROWSER_SANDBOX"):
        flags.append("--no-sandbox")
    command = ["sh", "-c", 'exec "$@" 3<&0 4>&1 >chromium.log 2>&1', "sh", CHROMIUM, *flags]
    with subprocess.Popen(command, stdin=subprocess.PIPE, stdout=subprocess.PIPE) as browser:
        try:
            yield Printer(browser)
        finally:
            browser.terminate()


class Printer:
    def __init__(self, browser):
        self.browser, self.unread, self.ids, self.tab = browser, b"", itertools.count(1), {}

    def send(self, method, **params):
        id = next(self.ids)
        self.browser.stdin.write(json.dumps(dict(id=id, method=method, params=params, **self.tab)).encode() + b"\0")
        self.browser.stdin.flush()
        while (reply := self.next_message()).get("id") != id:
            pass
        assert "result" in reply, reply
        return reply["result"]

    def next_message(self):
        while b"\0" not in self.unread:
            more = self.browser.stdout.read1(1 << 20)
            assert more, open("chromium.log").read()
            self.unread += more
        message, _, self.unread = self.unread.partition(b"\0")
        return json.loads(message)

    def pdf_of_result(self, person, ballot):
        self.tab = {}
        target = self.send("Target.createTarget", url="about:blank")
        self.tab = self.send("Target.attachToTarget", flatten=True, **target)
        for cookie in person.cookies:
            self.send("Network.setCookie", name=cookie.name, value=cookie.value, url=URL)
        self.send("Page.navigate", url=f"{URL}/ballots/{ballot}")
        is_drawn = "document.querySelector('.every-question') != null"
        wait_for(lambda: self.send("Runtime.evaluate", expression=is_drawn)["result"].get("value"))
        return base64.b64decode(self.send("Page.printToPDF", **A4)["data"])


def sheets_of(pdf):
    """The text on each sheet of one of Chromium's PDFs, squeezed, since it doesn't mark line breaks."""
    objects = dict(re.findall(r"(\d+) 0 obj\n(.*?)\nendobj", pdf.decode("latin-1"), re.S))

    def linked(owner, key):
        return objects[re.search(rf"/{key} (\d+) 0 R", owner)[1]]

    def stream(holder):
        heading, _, data = holder.partition("stream\n")
        if "/FlateDecode" not in heading:
            return data
        return zlib.decompressobj().decompress(data.encode("latin-1")).decode("latin-1")

    def text_in(owner, drawing):
        """A drawing picks fonts, shows their glyphs, and includes other drawings."""
        text = ""
        for font, glyphs, part in re.findall(r"/(\w+) [\d.]+ Tf|<(\w+)> Tj|/(\w+) Do", stream(drawing)):
            if font:
                characters = characters_in(stream(linked(linked(owner, font), "ToUnicode")))
            elif part:
                text += text_in(linked(owner, part), linked(owner, part))
            else:
                text += "".join(characters[int(glyph, 16)] for glyph in re.findall("....", glyphs))
        return text

    pages = [page for page in objects.values() if page.startswith("<</Type /Page\n")]
    return [squeezed(text_in(page, linked(page, "Contents"))) for page in pages]


@functools.cache
def characters_in(font_map):
    """What each of a font's glyphs stands for."""
    characters = {}
    for line in font_map.partition("endcodespacerange")[2].splitlines():
        if line.startswith("<"):
            *glyphs, meaning = re.findall(r"<(\w+)>", line)
            first = bytes.fromhex(meaning).decode("utf-16-be")
            for n, glyph in enumerate(range(int(glyphs[0], 16), int(glyphs[-1], 16) + 1)):
                characters[glyph] = first[:-1] + chr(ord(first[-1]) + n)
    return characters


def squeezed(text):
    """Drops white space, and takes apart letters that a font joins, as in "fi"."""
    return "".join(unicodedata.normalize("NFKC", text).split())
