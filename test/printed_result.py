#!/usr/bin/env python3
"""Prints results from the built server on A4, with margins of 1 cm, and reads the sheets."""
from built_server import ANSWERS, QUESTIONS, Person, price, running_server
from printer import running_printer, sheets_of, squeezed

TREE = squeezed("How every question went")
DOZEN = [
    "Margaret Papadopoulos", "Christopher Anderson", "Alexandra Richardson", "Jonathan Fitzpatrick",
    "Elizabeth Montgomery", "Nicholas Constantine", "Stephanie Williamson", "Benjamin Christensen",
    "Jacqueline Henderson", "Sebastian Kowalczyk", "Priyanka Subramaniam", "Smith Family Super Fund",
]


def open_vote(building, names, wordings=(), electrician="Eli"):
    """Each question follows the first answer to the one before. With none, it has the usual quote."""
    ballot = chair.call("ballots/start", building=building)
    chair.call("roll/appoint", id=ballot, current=None, name=electrician, email=eli.email)
    for n, (name, owner) in enumerate(zip(names, owners), 1):
        chair.call("roll/add_owner", id=ballot, lot=f"Unit {n}", name=name, email=owner.email)
    for earlier, wording in enumerate(wordings):
        follows = dict(question=earlier, answer=1) if earlier else None
        eli.call("quotes/add_question", id=ballot, follows=follows, wording=wording)
    if not wordings:
        eli.call("quotes/start_from_usual", id=ballot)
    eli.call("quotes/send", id=ballot, seen=eli.call("quotes/get", id=ballot))
    chair.call("voting/open", id=ballot, seen=chair.call("voting/proposal", id=ballot))
    return ballot


def decide_and_print(ballot, papers):
    for owner, paper in zip(owners, papers):
        owner.call("voting/cast", id=ballot, previous=None, paper=list(paper.items()))
    chair.call("voting/close", id=ballot)
    return sheets_of(printer.pdf_of_result(chair, ballot))


def longest_wording(q):
    """Each text begins with its number, so that none can stand in for another."""
    answers = [
        dict(id=n, label=f"L{q}.{n}".ljust(80, "W"), detail=f"D{q}.{n}".ljust(400, "W"), price=price(q, n))
        for n in range(1, ANSWERS + 1)
    ]
    note = f"N{q}".ljust(400, "W") if q > 1 else "n\n" * 200  # This one is taller than a sheet.
    return dict(text=f"Q{q}".ljust(160, "W"), note=note, answers=answers)


def as_printed(answer):
    return f"{answer['label']} +${answer['price']:,} {answer['detail']}"


def check_largest_quote():
    wordings = [longest_wording(q) for q in range(1, QUESTIONS + 1)]
    building = dict(name="W" * 100, address="W" * 200)
    ballot = open_vote(building, ["W" * 100] * 3, wordings, electrician="W" * 100)
    sheets = decide_and_print(ballot, [{q: 1 for q in range(1, QUESTIONS + 1)}] * 3)
    job, _, tree = "".join(sheets).partition(TREE)

    expected, so_far = "The gold line is the winning path. Prices on the other branches aren't in the total.", 0
    for q, wording in enumerate(wordings, 1):
        won, *lost = wording["answers"]
        place = f", after “{wordings[q - 2]['answers'][0]['label']}” at question {q - 1}" if q > 1 else ""
        onward = f"Leads to question {q + 1}" if q < QUESTIONS else f"Total ${so_far + won['price']:,}"
        expected += f"Question {q}{place} {wording['text']} {wording['note']} {as_printed(won)} 3 votes {onward}"
        for answer in lost:
            expected += f"{as_printed(answer)} 0 votes Would have been ${so_far + answer['price']:,}"
        assert squeezed(f"{won['label']} {won['detail']} {wording['text']} 3 of 3 ${won['price']:,}") in job, q
        so_far += won["price"]
    assert job.count(f"${so_far:,}") == 2
    assert tree == squeezed(expected)


def check_first_sheet(sheets, voters, *texts):
    entries = [f"Unit {n} ({name})" for n, name in enumerate(DOZEN, 1)]
    lists = [f"Voted ({voters})", *entries[:voters], f"Didn't vote ({12 - voters})", *entries[voters:]]
    for text in ["".join(lists), *texts]:
        assert squeezed(text) in sheets[0], text
    assert sheets[1].startswith(TREE)


def check_dozen_owners():
    """Two owners split on the battery, do so again in a runoff, and then choose it."""
    name = "The Owners – Strata Plan No. 48213, Banksia Court Apartments"
    ballot = open_vote(dict(name=name, address="14 Wattle Street, Brunswick VIC"), DOZEN)
    tie = ["“20 kWh battery” and “No battery” had 1 vote each", "Agreed so far $13,600"]
    check_first_sheet(decide_and_print(ballot, [{1: 1, 2: 2, 3: 1, 4: battery} for battery in (1, 2)]), 2, *tie)
    ballot = chair.call("ballots/hold_runoff", id=ballot)
    check_first_sheet(decide_and_print(ballot, [{4: 1}, {4: 2}]), 2, *tie)
    ballot = chair.call("ballots/hold_runoff", id=ballot)
    check_first_sheet(decide_and_print(ballot, [{4: 1}, {4: 1}]), 2, "Total $29,100")


with running_server(), running_printer() as printer:
    chair, eli = Person("cath"), Person("eli")
    owners = [Person(f"owner{n}") for n in range(12)]
    check_largest_quote()
    check_dozen_owners()
