#!/usr/bin/env python3
"""Sends a fact again, in a drawn cabinet where that very fact makes its object too hard."""
import random

from service import call, running


def fill(rng):
    for n in range(1, 91):
        call(201, "POST", "/properties", {"name": f"p{n}"})
    call(201, "POST", "/objects", {"name": "X"})

    for _ in range(330):
        conclusion, *premises = [f"p{n}" for n in rng.sample(range(1, 91), 3)]
        *signs, holds = [rng.random() < 0.5 for _ in range(3)]
        call(201, "POST", "/theorems", {
            "premises": [name for name, sign in zip(premises, signs) if sign],
            "lacks": [name for name, sign in zip(premises, signs) if not sign],
            "conclusion": conclusion,
            "holds": holds,
        })


def expect_repeat(path, body=None):
    reply = call(409, "POST", path, body)
    assert (reply["code"], reply["sentences"]) == ("already_recorded", ["That is already fact 1."])


with running():
    fill(random.Random(1))
    fact = {"object": "X", "property": "p39", "holds": True}
    call(201, "POST", "/facts", fact)
    expect_repeat("/facts", fact)

    call(201, "POST", "/suggestions", {"kind": "fact"} | fact)
    expect_repeat("/suggestions/1/accept")
    assert call(200, "GET", "/suggestions/1")["status"] == "pending"
