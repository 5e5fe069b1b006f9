#!/usr/bin/env python3
"""Has strangers list one address on 220 of the largest ballots, which takes nobody's consent.

Those are more than one request has the memory to hold, and their victim still has to be able to use
the site.
"""
from built_server import LARGEST_QUOTE, Person, running_server, send_quote, start_ballot

CHAIRS, BALLOTS_EACH = 11, 20


def crowd(victim):
    for n in range(CHAIRS):
        stranger, sparky, first = Person(f"stranger{n}"), Person(f"sparky{n}"), None
        for _ in range(BALLOTS_EACH):
            ballot = start_ballot(stranger, sparky)
            stranger.call("roll/add_owner", id=ballot, lot="Unit 1", name="Ann", email=victim.email)
            if first:
                sparky.call("quotes/start_from_earlier", id=ballot, earlier_id=first)
            else:
                send_quote(sparky, first := ballot, LARGEST_QUOTE)


with running_server():
    ann = Person("ann")
    crowd(ann)
    assert len(ann.call("ballots/list")) == CHAIRS * BALLOTS_EACH

    # She can still chair a vote, and quote for one.
    ann.call("ballots/start", building=dict(name="Banksia Court", address=""))
    cath = Person("cath")
    earlier, later = start_ballot(cath, ann), start_ballot(cath, ann)
    ann.call("quotes/start_from_usual", id=earlier)
    assert [quote["id"] for quote in ann.call("quotes/earlier")] == [earlier]
    ann.call("quotes/start_from_earlier", id=later, earlier_id=earlier)
    assert ann.call("quotes/get", id=later) == ann.call("quotes/get", id=earlier)
