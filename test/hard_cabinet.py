#!/usr/bin/env python3
"""Checks that a full cabinet which uses up the work that's allowed gives up within 20 seconds.

Its theorems are drawn, with three premises each, and half of what they mention is absent. Of the
shapes that were tried, that takes the longest for each unit of work.
"""
import random

from service import call, post_ahead_of_withdrawal, running, sql


def fill(rng):
    conclusions, premises = [], []
    for number in range(1, 5000):
        conclusion, *others = rng.sample(range(1, 1001), 4)
        conclusions.append(f"({conclusion}, {rng.random() < 0.5}, '', 1)")
        premises += [f"({number}, {each}, {rng.random() < 0.5})" for each in others]

    sql(f"""
        insert into property (name, name_key, description) select n, n, '' from generate_series(1, 1000) n;
        insert into object (name, name_key, description) select n, n, '' from generate_series(1, 2000) n;
        insert into theorem (conclusion_id, holds, source, recorded_by) values {", ".join(conclusions)};
        insert into premise (theorem_number, property_id, is_absence) values {", ".join(premises)};
        analyze property, object, theorem, premise;
        """)


def expect_giving_up(reply):
    assert reply["code"] == "too_hard"
    assert reply["sentences"] == ["The cabinet gave up, because that takes more work than it allows."]


with running():
    fill(random.Random(1))
    expect_giving_up(call(422, "GET", "/search", within=20, has="1", lacks="2"))

    theorem = {"premises": ["1"], "lacks": ["2"], "conclusion": "3"}
    expect_giving_up(post_ahead_of_withdrawal(422, "/theorems", theorem, withdrawn="/theorems/1"))

    expect_giving_up(call(422, "POST", "/theorems/1/restore", within=20))
    assert [each["number"] for each in call(200, "GET", "/theorems", limit=1)["items"]] == [2]
    call(404, "GET", "/theorems/5000")
