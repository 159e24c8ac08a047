#!/usr/bin/env python3
"""Runs the built program on the longest chain and the deepest cases that the limits allow."""
import cabinet
from cabinet import Theorem
from service import call, running


def begin(theorems):
    cabinet.empty()
    for n in range(1000):
        call(201, "POST", "/properties", {"name": f"p{n}"})
    call(201, "POST", "/objects", {"name": "X"})
    for each in theorems:
        body = {"premises": names(each.has), "lacks": names(each.lacks), "conclusion": f"p{each.conclusion}"}
        call(201, "POST", "/theorems", body | {"holds": each.holds})
    call(201, "POST", "/facts", {"object": "X", "property": "p0", "holds": True})


def names(numbers):
    return [f"p{n}" for n in numbers]


def ask(status, n):
    return call(status, "GET", "/ask", object="X", property=f"p{n}")


def longest_chain():
    begin(Theorem([n], [], n + 1) for n in range(999))
    expected = ["Yes, X is p999.", "1. By fact 1, X is p0."] + [
        f"{n + 1}. By theorem {n} applied to step {n}, since X is p{n - 1}, it is p{n}." for n in range(1, 1000)
    ]
    assert ask(200, 999)["sentences"] == expected

    ruled_out = call(200, "GET", "/search", has="p0", lacks="p999")
    assert ruled_out["sentences"][-1] == "Steps 1000 and 1001 contradict each other, so there is no such object."


def chain_of_splits():
    begin(
        theorem
        for n in range(0, 997, 2)
        for theorem in [Theorem([n, n + 1], [], n + 2), Theorem([n], [n + 1], n + 2)]
    )
    assert ask(200, 100)["verdict"] == "has"
    assert ask(422, 998)["code"] == "too_hard"


def deepest_cases():
    # Finding a way for X to be takes a case for each of these 908 absences, one inside another.
    begin(Theorem([], range(n + 1, min(n + 11, 1000)), n) for n in range(1, 1000, 11))
    assert ask(200, 999)["verdict"] == "unknown"


with running():
    longest_chain()
    chain_of_splits()
    deepest_cases()
