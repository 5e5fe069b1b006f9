#!/usr/bin/env python3
"""Runs the largest ballot that's allowed through the built server.

It has 60 owners, and 40 questions of 8 answers each, with every text at its limit. The result is
compared with one that's worked out here, before and after the server is killed.
"""
import collections
import http.cookiejar
import json
import os
import random
import re
import subprocess
import time
import urllib.error
import urllib.request
import uuid

URL = os.environ["URL"]
OWNERS, QUESTIONS, ANSWERS = 60, 40, 8


def wait_for(find):
    for _ in range(600):
        if found := find():
            return found
        time.sleep(0.05)
    raise TimeoutError(find)


def is_up():
    try:
        return urllib.request.urlopen(f"{URL}/healthz").status == 200
    except OSError:
        return False


def start_server():
    log = open("server.log", "a")
    return subprocess.Popen([os.environ["PROGRAM"]], env={**os.environ, "SMTP": "log"}, stdout=log, stderr=log)


class Person:
    def __init__(self, name):
        self.email = f"{name}@example.com"
        cookies = urllib.request.HTTPCookieProcessor(http.cookiejar.CookieJar())
        self.opener = urllib.request.build_opener(cookies)
        details = dict(name=name, email=self.email, password="a-long-password")
        self.call("account/join", **details)
        self.call("account/join", code=wait_for(self.mailed_code), **details)

    def mailed_code(self):
        """With SMTP=log, the server prints each email."""
        after_address = open("server.log").read().partition(f'to "{self.email}"')[2]
        found = re.search(r"mail: +(\S+)\n", after_address)
        return found and found[1]

    def call(self, export, **arguments):
        headers = {"Content-Type": "application/json", "Idempotency-Key": str(uuid.uuid4()), "Origin": URL}
        body = json.dumps(arguments, ensure_ascii=False).encode()
        try:
            reply = self.opener.open(urllib.request.Request(f"{URL}/_calls/{export}", body, headers))
        except urllib.error.HTTPError as error:
            raise AssertionError(f"{export}: {error.code} {error.read()}")
        return json.loads(reply.read() or "null")


def price(question, answer):
    return 1_000_000 - 100 * question - answer


def write_quote(electrician, ballot):
    """Each question follows the first answer to the one before, which makes the deepest tree."""
    for question in range(1, QUESTIONS + 1):
        answers = [
            dict(id=n, label=f"{n}" + "🌞" * 79, detail="🌞" * 400, price=price(question, n))
            for n in range(1, ANSWERS + 1)
        ]
        wording = dict(text="🌞" * 160, note="🌞" * 400, answers=answers)
        follows = dict(question=question - 1, answer=1) if question > 1 else None
        electrician.call("quotes/add_question", id=ballot, follows=follows, wording=wording)
    electrician.call("quotes/send", id=ballot, seen=electrician.call("quotes/get", id=ballot))


def expected_total(papers):
    total = 0
    for question in range(1, QUESTIONS + 1):
        (answer, most), (_, next_most) = collections.Counter(p[question] for p in papers).most_common(2)
        if most == next_most:
            break
        total += price(question, answer)
        if answer != 1:
            break
    return total


def hold_vote():
    """Returns the electrician, the ballot's id and the total that it should come to."""
    electrician, owners = Person("sparky"), [Person(f"owner{n}") for n in range(OWNERS)]
    chair = owners[0]
    ballot = chair.call("ballots/start", building=dict(name="The Towers", address=""))
    chair.call("roll/appoint", id=ballot, current=None, name="Sparky", email=electrician.email)
    for n, owner in enumerate(owners):
        chair.call("roll/add_owner", id=ballot, lot=f"Unit {n}", name="Owner", email=owner.email)
    write_quote(electrician, ballot)
    chair.call("voting/open", id=ballot, seen=chair.call("voting/proposal", id=ballot))

    rng, choices = random.Random(1), [1] * 6 + list(range(2, ANSWERS + 1))
    papers = [{q: rng.choice(choices) for q in range(1, QUESTIONS + 1)} for _ in owners]
    for owner, paper in zip(owners, papers):
        owner.call("voting/cast", id=ballot, previous=None, paper=list(paper.items()))
    chair.call("voting/close", id=ballot)
    return electrician, ballot, expected_total(papers)


def check_result(electrician, ballot, total):
    tally = electrician.call("voting/tally", id=ballot)
    assert tally["paper_count"] == OWNERS and len(tally["outcome"]["steps"]) == QUESTIONS
    assert tally["outcome"]["total"] == total, (tally["outcome"]["total"], total)


server = start_server()
try:
    wait_for(is_up)
    vote = hold_vote()
    check_result(*vote)
    server.kill()
    server.wait()
    server = start_server()
    wait_for(is_up)
    check_result(*vote)
finally:
    server.kill()
    server.wait()
