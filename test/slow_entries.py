#!/usr/bin/env python3
"""Checks that one entry that's slow to check is answered in 20 seconds, and holds up no withdrawal.

Each of p1 to p989 implies the next, and 4,001 more theorems mention nine of those each. None has an
absence, so nothing here takes cases. hard_cabinet.py has entries that do.
"""
import random

import cabinet
from cabinet import Theorem
from service import call, post_ahead_of_withdrawal, running, sql


def fill(rng):
    chain = [Theorem([n], [], n + 1) for n in range(1, 990)]
    drawn = [Theorem([999] + rng.sample(range(1, 990), 9), [], 1000) for _ in range(4001)]
    to_restore = Theorem([], range(1, 11), 997, is_withdrawn=True)
    cabinet.fill(
        properties=[f"p{n}" for n in range(1, 1001)],
        objects=range(1, 2001),
        theorems=chain + drawn + [to_restore],
        facts=[(n, 990, False) for n in range(1, 2001)],
    )


def suggest(kind, entry):
    return f"/suggestions/{call(201, 'POST', '/suggestions', {'kind': kind} | entry)['number']}/accept"


FIRST_TEN = [f"p{n}" for n in range(1, 11)]


def with_absences():
    # Every object has to be taken along the whole chain for each of the ten.
    theorem = {"lacks": FIRST_TEN, "conclusion": "p998"}
    ways = [("/theorems", theorem), ("/theorems/4991/restore", None), (suggest("theorem", theorem), None)]
    for fact, (path, body) in enumerate(ways, start=1):
        post_ahead_of_withdrawal("too_hard", path, body, withdrawn=f"/facts/{fact}")
    assert call(200, "GET", "/theorems", after=4990)["items"] == []


def without_absences():
    # The cabinet may not give up on these. Every object now has the whole chain, and the theorem's
    # conclusion meets the last premise of all 4,001.
    sql("update fact set property_id = 1, holds = true")
    post_ahead_of_withdrawal(201, "/theorems", {"premises": FIRST_TEN, "conclusion": "p999"}, withdrawn="/facts/4")
    refuted = {"object": "6", "property": "p1000", "holds": False}
    post_ahead_of_withdrawal("contradiction", "/facts", refuted, withdrawn="/facts/5")


with running():
    fill(random.Random(1))
    with_absences()
    without_absences()
