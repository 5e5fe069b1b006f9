"""What the scripts share: the built server, someone who calls it, a vote's steps, and the largest quote."""
import contextlib
import http.cookiejar
import json
import os
import re
import subprocess
import time
import urllib.error
import urllib.request
import uuid

URL = os.environ["URL"]
QUESTIONS, ANSWERS = 40, 8
TOWERS = dict(name="The Towers", address="")


def wait_for(find):
    for _ in range(600):
        if found := find():
            return found
        time.sleep(0.05)
    raise TimeoutError(find)


def is_up():
    try:
        return urllib.request.urlopen(f"{URL}/healthz").status == 200
    except OSError:
        return False


@contextlib.contextmanager
def running_server():
    """Starts the built server, and kills it afterward."""
    log = open("server.log", "a")
    server = subprocess.Popen([os.environ["PROGRAM"]], env={**os.environ, "SMTP": "log"}, stdout=log, stderr=log)
    try:
        wait_for(is_up)
        yield
    finally:
        server.kill()
        server.wait()


class Person:
    def __init__(self, name):
        self.email = f"{name}@example.com"
        self.cookies = http.cookiejar.CookieJar()
        self.opener = urllib.request.build_opener(urllib.request.HTTPCookieProcessor(self.cookies))
        details = dict(name=name, email=self.email, password="a-long-password")
        self.call("account/join", **details)
        self.call("account/join", code=wait_for(self.mailed_code), **details)

    def mailed_code(self):
        """With SMTP=log, the server prints each email."""
        after_address = open("server.log").read().partition(f'to "{self.email}"')[2]
        found = re.search(r"mail: +(\S+)\n", after_address)
        return found and found[1]

    def call(self, export, **arguments):
        headers = {"Content-Type": "application/json", "Idempotency-Key": str(uuid.uuid4()), "Origin": URL}
        body = json.dumps(arguments, ensure_ascii=False).encode()
        try:
            reply = self.opener.open(urllib.request.Request(f"{URL}/_calls/{export}", body, headers))
        except urllib.error.HTTPError as error:
            raise AssertionError(f"{export}: {error.code} {error.read()}")
        return json.loads(reply.read() or "null")


def start_ballot(chair, electrician, building=TOWERS, electrician_name="Sparky"):
    ballot = chair.call("ballots/start", building=building)
    chair.call("roll/appoint", id=ballot, current=None, name=electrician_name, email=electrician.email)
    return ballot


def send_quote(electrician, ballot, wordings=()):
    """Each question follows the first answer to the one before. With none, it's the usual quote."""
    for earlier, wording in enumerate(wordings):
        follows = dict(question=earlier, answer=1) if earlier else None
        electrician.call("quotes/add_question", id=ballot, follows=follows, wording=wording)
    if not wordings:
        electrician.call("quotes/start_from_usual", id=ballot)
    electrician.call("quotes/send", id=ballot, seen=electrician.call("quotes/get", id=ballot))


def open_vote(chair, electrician, roll, wordings=(), **details):
    """`roll` has a lot, a name and a Person for each owner. `details` are for start_ballot."""
    ballot = start_ballot(chair, electrician, **details)
    for lot, name, owner in roll:
        chair.call("roll/add_owner", id=ballot, lot=lot, name=name, email=owner.email)
    send_quote(electrician, ballot, wordings)
    chair.call("voting/open", id=ballot, seen=chair.call("voting/proposal", id=ballot))
    return ballot


def decide(chair, ballot, owners, papers):
    """Has the first of the owners hand in these papers, and closes voting."""
    for owner, paper in zip(owners, papers):
        owner.call("voting/cast", id=ballot, previous=None, paper=list(paper.items()))
    chair.call("voting/close", id=ballot)


def price(question, answer):
    return 1_000_000 - 100 * question - answer


def largest_wording(question):
    answers = [
        dict(id=n, label=f"{n}" + "🌞" * 79, detail="🌞" * 400, price=price(question, n))
        for n in range(1, ANSWERS + 1)
    ]
    return dict(text="🌞" * 160, note="🌞" * 400, answers=answers)


LARGEST_QUOTE = [largest_wording(question) for question in range(1, QUESTIONS + 1)]
