#!/usr/bin/env python3
"""Runs the largest ballot that's allowed through the built server.

It has 60 owners, and 40 questions of 8 answers each, with every text at its limit. The result is
compared with one that's worked out here, before and after the server is killed. Its next round
has as large a quote.
"""
import collections
import random
from concurrent.futures import ThreadPoolExecutor

from built_server import ANSWERS, QUESTIONS, Person, price, running_server, write_largest_quote

OWNERS = 60


def expected_total(papers):
    total = 0
    for question in range(1, QUESTIONS + 1):
        (answer, most), (_, next_most) = collections.Counter(p[question] for p in papers).most_common(2)
        if most == next_most:
            break
        total += price(question, answer)
        if answer != 1:
            break
    return total


def hold_vote():
    """Returns the chair, the electrician, the ballot's id and the total that it should come to."""
    electrician, owners = Person("sparky"), [Person(f"owner{n}") for n in range(OWNERS)]
    chair = owners[0]
    ballot = chair.call("ballots/start", building=dict(name="The Towers", address=""))
    chair.call("roll/appoint", id=ballot, current=None, name="Sparky", email=electrician.email)
    for n, owner in enumerate(owners):
        chair.call("roll/add_owner", id=ballot, lot=f"Unit {n}", name="Owner", email=owner.email)
    write_largest_quote(electrician, ballot)
    chair.call("voting/open", id=ballot, seen=chair.call("voting/proposal", id=ballot))

    rng, choices = random.Random(1), [1] * 6 + list(range(2, ANSWERS + 1))
    papers = [{q: rng.choice(choices) for q in range(1, QUESTIONS + 1)} for _ in owners]
    for owner, paper in zip(owners, papers):
        owner.call("voting/cast", id=ballot, previous=None, paper=list(paper.items()))
    chair.call("voting/close", id=ballot)
    return chair, electrician, ballot, expected_total(papers)


def check_result(electrician, ballot, total):
    tally = electrician.call("voting/tally", id=ballot)
    assert tally["paper_count"] == OWNERS and len(tally["outcome"]["steps"]) == QUESTIONS
    assert tally["outcome"]["total"] == total, (tally["outcome"]["total"], total)


def check_next_round(chair, ballot):
    """Asks for it many times at once, and returns its id."""
    with ThreadPoolExecutor(8) as pool:
        (second,) = set(pool.map(lambda _: chair.call("ballots/run_again", id=ballot), range(8)))
    assert chair.call("ballots/round_links", id=ballot)["next"] == second
    assert chair.call("ballots/round_links", id=second)["previous"] == ballot
    assert [listed["owner_count"] for listed in chair.call("ballots/list")] == [OWNERS, OWNERS]
    return second


with running_server():
    chair, electrician, ballot, total = hold_vote()
    check_result(electrician, ballot, total)
    second = check_next_round(chair, ballot)
    electrician.call("quotes/start_from_earlier", id=second, earlier_id=ballot)

with running_server():
    check_result(electrician, ballot, total)
    assert check_next_round(chair, ballot) == second
