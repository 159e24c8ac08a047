#!/usr/bin/env python3
"""Checks that nothing in some ordinary collections is too hard, or takes over two seconds."""
import random
from functools import partial

import cabinet
from service import call, running

request = partial(call, (200, 201, "contradiction"), within=2)


def record_names(path, names):
    for name in names:
        request("POST", path, {"name": name})


def record_theorem(premises, lacks, conclusion, holds=True):
    body = {"premises": premises, "lacks": lacks, "conclusion": conclusion, "holds": holds}
    return request("POST", "/theorems", body).get("number")


def record_opposites(pairs):
    for one, other in pairs:
        record_names("/properties", [one, other])
        assert record_theorem([one], [], other, holds=False) and record_theorem([], [one], other)


def unrelated_pairs(come_first):
    pairs = [(f"spare left {n}", f"spare right {n}") for n in range(100)]
    record_opposites((pairs if come_first else []) + [("finite", "infinite")])
    record_names("/properties", ["cofinite", "discrete", "hyperconnected", "locally connected"])
    for name, known, holds in [
        ("Sierpiński space", "finite", True),
        ("the real line", "finite", False),
        ("the rational line", "infinite", True),
        ("X", "cofinite", True),
    ]:
        record_names("/objects", [name])
        request("POST", "/facts", {"object": name, "property": known, "holds": holds})

    record_theorem(["cofinite", "finite"], [], "discrete")
    needed = record_theorem(["cofinite"], ["finite"], "hyperconnected")
    record_theorem(["discrete"], [], "locally connected")
    record_theorem(["hyperconnected"], [], "locally connected")
    record_opposites([] if come_first else pairs)

    answer = request("GET", "/ask", object="X", property="locally connected")
    assert answer["verdict"] == "has" and "spare" not in str(answer)
    assert request("GET", "/search", has="locally connected")["matches"] == ["X"]
    assert request("GET", "/object", name="X")["sentences"][0].endswith("with 204 undecided.")
    lost = request("GET", f"/theorems/{needed}/dependents")["items"]
    assert lost == [{"object": "X", "has": ["locally connected"], "lacks": []}]
    cabinet.empty()


def drawn_cabinet(rng):
    properties = [f"property {n}" for n in range(250)]
    objects = [f"object {n}" for n in range(250)]

    def draw_theorem():
        conclusion, *premises = rng.sample(properties, rng.randint(2, 4))
        absent = rng.randint(1, len(premises)) if rng.random() < 0.1 else 0
        return record_theorem(premises[absent:], premises[:absent], conclusion, rng.random() >= 0.2)

    record_names("/properties", properties)
    numbers = [draw_theorem() for _ in range(900)]
    record_names("/objects", objects)
    for name in objects:
        for drawn in rng.sample(properties, 10):
            request("POST", "/facts", {"object": name, "property": drawn, "holds": rng.random() < 0.5})
    numbers += [draw_theorem() for _ in range(100)]

    for name in rng.sample(objects, 30):
        for finding in rng.sample(request("GET", "/object", name=name)["properties"], 5):
            answer = request("GET", "/ask", object=name, property=finding["property"])
            assert answer["verdict"] == finding["verdict"]

        has, *lacks = rng.sample(properties, rng.randint(1, 3))
        request("GET", "/search", has=has, lacks=lacks, limit=100)
        request("GET", "/why", object=name, has=has, lacks=lacks)

    for number in rng.sample([number for number in numbers if number], 5):
        request("GET", f"/theorems/{number}/dependents")


def accented_names():
    # Each new property's words are compared with all of the others', within a request's CPU time.
    record_names("/properties", [f"{n:04} weakly Lindelöf and σ-compact" for n in range(1000)])
    cabinet.empty()


with running():
    accented_names()
    unrelated_pairs(come_first=True)
    unrelated_pairs(come_first=False)
    drawn_cabinet(random.Random(1))
