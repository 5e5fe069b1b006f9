#!/usr/bin/env python3
"""Prints results from the built server on A4, with margins of 1 cm, and reads the sheets."""
from built_server import ANSWERS, QUESTIONS, Person, decide, open_vote, price, running_server
from printer import running_printer, sheets_of, squeezed

TREE = squeezed("How every question went")
DOZEN = [
    "Margaret Papadopoulos", "Christopher Anderson", "Alexandra Richardson", "Jonathan Fitzpatrick",
    "Elizabeth Montgomery", "Nicholas Constantine", "Stephanie Williamson", "Benjamin Christensen",
    "Jacqueline Henderson", "Sebastian Kowalczyk", "Priyanka Subramaniam", "Smith Family Super Fund",
]


def roll_of(names):
    return [(f"Unit {n}", name, owner) for n, (name, owner) in enumerate(zip(names, owners), 1)]


def printed(ballot):
    return sheets_of(printer.pdf_of_result(chair, ballot))


def longest_wording(q):
    """Each text begins with its number, so that none can stand in for another."""
    answers = [
        dict(id=n, label=f"L{q}.{n}".ljust(80, "W"), detail=f"D{q}.{n}".ljust(400, "W"), price=price(q, n))
        for n in range(1, ANSWERS + 1)
    ]
    note = f"N{q}".ljust(400, "W") if q > 1 else "n\n" * 200  # This one is taller than a sheet.
    return dict(text=f"Q{q}".ljust(160, "W"), note=note, answers=answers)


def as_printed(answer):
    return f"{answer['label']} +${answer['price']:,} {answer['detail']}"


def check_largest_quote():
    wordings = [longest_wording(q) for q in range(1, QUESTIONS + 1)]
    building = dict(name="W" * 100, address="W" * 200)
    ballot = open_vote(chair, eli, roll_of(["W" * 100] * 3), wordings, building=building, electrician_name="W" * 100)
    decide(chair, ballot, owners, [{q: 1 for q in range(1, QUESTIONS + 1)}] * 3)
    job, _, tree = "".join(printed(ballot)).partition(TREE)

    expected, so_far = "The gold line is the winning path. Prices on the other branches aren't in the total.", 0
    for q, wording in enumerate(wordings, 1):
        won, *lost = wording["answers"]
        place = f", after “{wordings[q - 2]['answers'][0]['label']}” at question {q - 1}" if q > 1 else ""
        onward = f"Leads to question {q + 1}" if q < QUESTIONS else f"Total ${so_far + won['price']:,}"
        expected += f"Question {q}{place} {wording['text']} {wording['note']} {as_printed(won)} 3 votes {onward}"
        for answer in lost:
            expected += f"{as_printed(answer)} 0 votes Would have been ${so_far + answer['price']:,}"
        assert squeezed(f"{won['label']} {won['detail']} {wording['text']} 3 of 3 ${won['price']:,}") in job, q
        so_far += won["price"]
    assert job.count(f"${so_far:,}") == 2
    assert tree == squeezed(expected)


def check_first_sheet(sheets, voters, *texts):
    entries = [f"Unit {n} ({name})" for n, name in enumerate(DOZEN, 1)]
    lists = [f"Voted ({voters})", *entries[:voters], f"Didn't vote ({12 - voters})", *entries[voters:]]
    for text in ["".join(lists), *texts]:
        assert squeezed(text) in sheets[0], text
    assert sheets[1].startswith(TREE)


def check_dozen_owners():
    """Two owners split on the battery, do so again in a runoff, and then choose it."""
    name = "The Owners – Strata Plan No. 48213, Banksia Court Apartments"
    building = dict(name=name, address="14 Wattle Street, Brunswick VIC")
    ballot = open_vote(chair, eli, roll_of(DOZEN), building=building, electrician_name="Eli")
    tie = ["“20 kWh battery” and “No battery” had 1 vote each", "Agreed so far $13,600"]
    decide(chair, ballot, owners, [{1: 1, 2: 2, 3: 1, 4: battery} for battery in (1, 2)])
    check_first_sheet(printed(ballot), 2, *tie)
    ballot = chair.call("ballots/hold_runoff", id=ballot)
    decide(chair, ballot, owners, [{4: 1}, {4: 2}])
    check_first_sheet(printed(ballot), 2, *tie)
    ballot = chair.call("ballots/hold_runoff", id=ballot)
    decide(chair, ballot, owners, [{4: 1}, {4: 1}])
    check_first_sheet(printed(ballot), 2, "Total $29,100")


with running_server(), running_printer() as printer:
    chair, eli = Person("cath"), Person("eli")
    owners = [Person(f"owner{n}") for n in range(12)]
    check_largest_quote()
    check_dozen_owners()
