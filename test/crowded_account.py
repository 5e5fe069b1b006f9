#!/usr/bin/env python3
"""Has strangers list one address on 220 of the largest ballots, which takes nobody's consent.

Those are more than one request has the memory to hold, and their victim still has to be able to use
the site.
"""
from built_server import Person, running_server, write_largest_quote

CHAIRS, BALLOTS_EACH = 11, 20


def start_ballot(chair, electrician):
    ballot = chair.call("ballots/start", building=dict(name="The Towers", address=""))
    chair.call("roll/appoint", id=ballot, current=None, name="Sparky", email=electrician.email)
    return ballot


def crowd(victim):
    for n in range(CHAIRS):
        stranger, sparky, first = Person(f"stranger{n}"), Person(f"sparky{n}"), None
        for _ in range(BALLOTS_EACH):
            ballot = start_ballot(stranger, sparky)
            stranger.call("roll/add_owner", id=ballot, lot="Unit 1", name="Ann", email=victim.email)
            if first:
                sparky.call("quotes/start_from_earlier", id=ballot, earlier_id=first)
            else:
                write_largest_quote(sparky, first := ballot)


with running_server():
    ann = Person("ann")
    crowd(ann)
    assert len(ann.call("ballots/list")) == CHAIRS * BALLOTS_EACH

    # She can still chair a vote, and quote for one.
    ann.call("ballots/start", building=dict(name="Banksia Court", address=""))
    cath = Person("cath")
    earlier, later = start_ballot(cath, ann), start_ballot(cath, ann)
    ann.call("quotes/start_from_usual", id=earlier)
    assert [quote["id"] for quote in ann.call("quotes/earlier")] == [earlier]
    ann.call("quotes/start_from_earlier", id=later, earlier_id=earlier)
    assert ann.call("quotes/get", id=later) == ann.call("quotes/get", id=earlier)
