#!/usr/bin/env python3
"""Runs the largest ballot that's allowed through the built server.

It has 60 owners, and 40 questions of 8 answers each, with every text at its limit. The result is
compared with one that's worked out here, before and after the server is killed. Its next round
has as large a quote. Another such ballot goes to two runoffs: one that asks every question, and
one that has all but the last settled.
"""
import collections
import random
from concurrent.futures import ThreadPoolExecutor

from built_server import ANSWERS, LARGEST_QUOTE, QUESTIONS, Person, decide, open_vote, price, running_server

OWNERS = 60


def expected_total(papers):
    total = 0
    for question in range(1, QUESTIONS + 1):
        (answer, most), (_, next_most) = collections.Counter(p[question] for p in papers).most_common(2)
        if most == next_most:
            break
        total += price(question, answer)
        if answer != 1:
            break
    return total


def longest_roll(owners):
    return [(f"{n}".ljust(30, "🌞"), "🌞" * 100, owner) for n, owner in enumerate(owners)]


def hold_vote():
    """Returns the owners, the electrician, the ballot's id and the total that it should come to."""
    electrician, owners = Person("sparky"), [Person(f"owner{n}") for n in range(OWNERS)]
    ballot = open_vote(owners[0], electrician, longest_roll(owners), LARGEST_QUOTE)
    rng, choices = random.Random(1), [1] * 6 + list(range(2, ANSWERS + 1))
    papers = [{q: rng.choice(choices) for q in range(1, QUESTIONS + 1)} for _ in owners]
    decide(owners[0], ballot, owners, papers)
    return owners, electrician, ballot, expected_total(papers)


def check_result(electrician, ballot, total):
    tally = electrician.call("voting/tally", id=ballot)
    assert tally["paper_count"] == OWNERS and len(tally["outcome"]["steps"]) == QUESTIONS
    assert tally["outcome"]["total"] == total, (tally["outcome"]["total"], total)


def check_who_voted(owners, ballot, did_vote):
    """The first owner is the chair."""
    listed = owners[0].call("roll/owners", id=ballot)
    assert [(it["email"], it["has_voted"]) for it in listed] == [(owner.email, did_vote) for owner in owners]


def check_next_round(chair, ballot):
    """Asks for it many times at once, and returns its id."""
    with ThreadPoolExecutor(8) as pool:
        (second,) = set(pool.map(lambda _: chair.call("ballots/run_again", id=ballot), range(8)))
    assert chair.call("ballots/round_links", id=ballot)["next"] == second
    assert chair.call("ballots/round_links", id=second)["previous"] == ballot
    assert [listed["owner_count"] for listed in chair.call("ballots/list")] == [OWNERS, OWNERS]
    return second


def ask_for_runoff(chair, ballot):
    with ThreadPoolExecutor(8) as pool:
        (runoff,) = set(pool.map(lambda _: chair.call("ballots/hold_runoff", id=ballot), range(8)))
    return runoff


def hold_runoffs(owners, electrician):
    """Nobody votes in round 1, and round 2 ties at the last question. Returns round 3's id."""
    chair = owners[0]
    ballot = open_vote(chair, electrician, longest_roll(owners), LARGEST_QUOTE)
    decide(chair, ballot, owners, [])
    widest = ask_for_runoff(chair, ballot)
    assert len(owners[1].call("voting/runoff", id=widest)["offered"]) == QUESTIONS * ANSWERS
    first_answers = {q: 1 for q in range(1, QUESTIONS)}
    decide(chair, widest, owners, [{**first_answers, QUESTIONS: 2 + n % 2} for n in range(OWNERS)])

    deepest = ask_for_runoff(chair, widest)
    runoff = owners[1].call("voting/runoff", id=deepest)
    assert [(step["round"], step["votes"]) for step in runoff["settled"]] == [(2, OWNERS)] * (QUESTIONS - 1)
    assert runoff["offered"] == [dict(question=QUESTIONS, answer=answer) for answer in (2, 3)]
    decide(chair, deepest, owners, [{QUESTIONS: 3}] * OWNERS)
    check_who_voted(owners, ballot, False)
    check_who_voted(owners, deepest, True)
    return deepest


with running_server():
    owners, electrician, ballot, total = hold_vote()
    chair = owners[0]
    check_result(electrician, ballot, total)
    second = check_next_round(chair, ballot)
    electrician.call("quotes/start_from_earlier", id=second, earlier_id=ballot)

with running_server():
    check_result(electrician, ballot, total)
    check_who_voted(owners, ballot, True)
    assert check_next_round(chair, ballot) == second
    last = hold_runoffs(owners[::-1], electrician)  # The first chair is short of emails for today.

with running_server():
    check_result(electrician, last, sum(price(q, 1) for q in range(1, QUESTIONS)) + price(QUESTIONS, 3))
