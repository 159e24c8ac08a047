#!/usr/bin/env python3
"""Checks that a full cabinet which uses up the work that's allowed gives up within 20 seconds.

Its theorems are drawn, with three premises each, and half of what they mention is absent. Of the
shapes that were tried, that takes the longest for each unit of work.
"""
import random

import cabinet
from cabinet import Theorem
from service import call, post_ahead_of_withdrawal, running


def draw_theorem(rng):
    conclusion, *premises = rng.sample(range(1, 1001), 4)
    holds = rng.random() < 0.5
    lacks = [each for each in premises if rng.random() < 0.5]
    return Theorem([each for each in premises if each not in lacks], lacks, conclusion, holds)


def fill(rng):
    cabinet.fill(properties=range(1, 1001), objects=range(1, 2001), theorems=[draw_theorem(rng) for _ in range(4999)])


def expect_giving_up(reply):
    assert reply["code"] == "too_hard"
    assert reply["sentences"] == ["The cabinet gave up, because that takes more work than it allows."]


with running():
    fill(random.Random(1))
    expect_giving_up(call(422, "GET", "/search", within=20, has="1", lacks="2"))

    theorem = {"premises": ["1"], "lacks": ["2"], "conclusion": "3"}
    expect_giving_up(post_ahead_of_withdrawal(422, "/theorems", theorem, withdrawn="/theorems/1"))

    expect_giving_up(call(422, "POST", "/theorems/1/restore", within=20))
    assert [each["number"] for each in call(200, "GET", "/theorems", limit=1)["items"]] == [2]
    call(404, "GET", "/theorems/5000")
