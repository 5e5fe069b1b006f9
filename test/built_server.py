"""What the scripts share: the built server, someone who calls it, and the largest quote."""
import contextlib
import http.cookiejar
import json
import os
import re
import subprocess
import time
import urllib.error
import urllib.request
import uuid

URL = os.environ["URL"]
QUESTIONS, ANSWERS = 40, 8


def wait_for(find):
    for _ in range(600):
        if found := find():
            return found
        time.sleep(0.05)
    raise TimeoutError(find)


def is_up():
    try:
        return urllib.request.urlopen(f"{URL}/healthz").status == 200
    except OSError:
        return False


@contextlib.contextmanager
def running_server():
    """Starts the built server, and kills it afterward."""
    log = open("server.log", "a")
    server = subprocess.Popen([os.environ["PROGRAM"]], env={**os.environ, "SMTP": "log"}, stdout=log, stderr=log)
    try:
        wait_for(is_up)
        yield
    finally:
        server.kill()
        server.wait()


class Person:
    def __init__(self, name):
        self.email = f"{name}@example.com"
        self.cookies = http.cookiejar.CookieJar()
        self.opener = urllib.request.build_opener(urllib.request.HTTPCookieProcessor(self.cookies))
        details = dict(name=name, email=self.email, password="a-long-password")
        self.call("account/join", **details)
        self.call("account/join", code=wait_for(self.mailed_code), **details)

    def mailed_code(self):
        """With SMTP=log, the server prints each email."""
        after_address = open("server.log").read().partition(f'to "{self.email}"')[2]
        found = re.search(r"mail: +(\S+)\n", after_address)
        return found and found[1]

    def call(self, export, **arguments):
        headers = {"Content-Type": "application/json", "Idempotency-Key": str(uuid.uuid4()), "Origin": URL}
        body = json.dumps(arguments, ensure_ascii=False).encode()
        try:
            reply = self.opener.open(urllib.request.Request(f"{URL}/_calls/{export}", body, headers))
        except urllib.error.HTTPError as error:
            raise AssertionError(f"{export}: {error.code} {error.read()}")
        return json.loads(reply.read() or "null")


def price(question, answer):
    return 1_000_000 - 100 * question - answer


def write_largest_quote(electrician, ballot):
    """Each question follows the first answer to the one before, which makes the deepest tree."""
    for question in range(1, QUESTIONS + 1):
        answers = [
            dict(id=n, label=f"{n}" + "🌞" * 79, detail="🌞" * 400, price=price(question, n))
            for n in range(1, ANSWERS + 1)
        ]
        wording = dict(text="🌞" * 160, note="🌞" * 400, answers=answers)
        follows = dict(question=question - 1, answer=1) if question > 1 else None
        electrician.call("quotes/add_question", id=ballot, follows=follows, wording=wording)
    electrician.call("quotes/send", id=ballot, seen=electrician.call("quotes/get", id=ballot))
