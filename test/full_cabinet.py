#!/usr/bin/env python3
"""Runs the built program on a cabinet that's at its limits, and made to be hard to reason about.

Properties 15 to 964 form one chain. Each link has five or six theorems, with ten premises each: the
link before it, and nine of properties 1 to 14, which every object has. Even objects have the start
of the chain, and odd ones lack its end. Every name has 100 characters.
"""
import cabinet
from cabinet import Theorem
from service import call, running


def name(number):
    return f"{number:0100}"


def names(first, count=10):
    return [name(number) for number in range(first, first + count)]


def known_of(number):
    """Returns the properties that an object has a fact about. It has those up to 15, and lacks the rest."""
    known = [*range(1, 15), 15 if number % 2 == 0 else 964, *range(965, 1000)]
    return known + list(range(915, 964)) if number == 1999 else known


def link(n):
    turn, place = divmod(n, 949)
    return Theorem([15 + place, *range(turn + 1, turn + 10)], [], 16 + place)


def fill():
    """Leaves room for one more entry of each kind."""
    cabinet.fill(
        properties=names(1, 999),
        objects=names(1, 1999),
        theorems=[link(n) for n in range(4999)],
        facts=[(number, each, each <= 15) for number in range(1, 2000) for each in known_of(number)],
        description="d" * 2000,
    )


def reach_the_limits():
    refuted = {"premises": names(955), "conclusion": name(999)}
    assert call(409, "POST", "/theorems", refuted)["code"] == "contradiction"

    for path, last, too_many in [
        ("/properties", {"name": name(1000)}, {"name": "more"}),
        ("/objects", {"name": name(2000)}, {"name": "more"}),
        ("/theorems", {"premises": names(955), "conclusion": name(1000)}, {"premises": names(1)}),
        ("/facts", {"object": name(2000), "property": name(1), "holds": True}, {"property": name(2)}),
    ]:
        call(201, "POST", path, last)
        assert call(409, "POST", path, last)["code"] == ("name_taken" if "name" in last else "already_recorded")
        assert call(409, "POST", path, last | too_many)["code"] == "quota_reached"


def refusal(path, body):
    reply = call(409, "POST", path, body)
    return reply["code"], reply["sentences"][0]


def contradict_at_the_limits():
    """A theorem's limit comes before its counterexamples, and a fact's after its contradictions."""
    refuted = {"premises": names(955), "conclusion": name(999)}
    assert refusal("/theorems", refuted) == ("quota_reached", "There are already 5000 theorems, which is the limit.")
    call(200, "DELETE", "/theorems/5000")
    assert refusal("/theorems", refuted)[0] == "contradiction"
    call(200, "POST", "/theorems/5000/restore")

    opposite = {"object": name(2000), "property": name(1), "holds": False}
    assert refusal("/facts", opposite)[0] == "contradiction"
    consistent = opposite | {"property": name(2)}
    assert refusal("/facts", consistent) == ("quota_reached", "There are already 100000 facts, which is the limit.")


def ask_questions():
    found = call(200, "GET", "/search", has=names(1), lacks=names(15), limit=100)
    assert (found["match_count"], found["undecided_count"]) == (1000, 1)
    assert call(200, "GET", "/search", has=names(1, 9) + [name(15)], lacks=name(964))["outcome"] == "impossible"
    assert call(200, "GET", "/why", object=name(1), has=names(1), lacks=names(15))["fit"] == "matches"

    answer = call(200, "GET", "/ask", object=name(2), property=name(964))
    assert answer["sentences"][-1].startswith("959. By theorem 949 ")

    profile = call(200, "GET", "/object", name=name(1))
    assert sum(each["verdict"] == "lacks" for each in profile["properties"]) == 985

    for path in ["/properties", "/objects", "/theorems"]:
        assert len(call(200, "GET", path)["items"]) == 100
    assert len(call(200, "GET", "/theorems", about=name(1000))["items"]) == 1


def go_on_from_pages():
    found = call(200, "GET", "/search", has=names(1), lacks=names(15), limit=100, after=f"match {name(1800)}")
    assert found["sentences"][1] == f"901. {name(1801)} matches."
    assert found["next"] == f"match {name(1999)}"

    assert call(200, "GET", "/objects", after=name(1800))["next"] == name(1900)
    assert "next" not in call(200, "GET", "/properties", after=name(900))
    assert call(200, "GET", "/theorems", after=4800)["next"] == "4900"

    dependents = call(200, "GET", "/theorems/5000/dependents", after=name(1996))
    assert [each["object"] for each in dependents["items"]] == [name(1998)]

    # A request's head can have up to 32 KB.
    assert call(400, "GET", "/search", has=[""] * 6000, lack=name(1))["code"] == "unknown_query"


def restore():
    for path, number, other in [
        ("/theorems", 5000, {"premises": names(1), "conclusion": name(1000)}),
        ("/facts", 100000, {"object": name(2000), "property": name(2), "holds": True}),
    ]:
        last = f"{path}/{number}"
        call(200, "DELETE", last)
        in_its_place = call(201, "POST", path, other)["number"]
        assert call(409, "POST", f"{last}/restore")["code"] == "quota_reached"

        call(200, "DELETE", f"{path}/{in_its_place}")
        assert call(200, "POST", f"{last}/restore")["withdrawn_by"] is None
        assert call(409, "POST", path, other)["code"] == "quota_reached"


def withdraw():
    assert call(200, "GET", "/theorems/1/dependents")["items"] == []
    dependents = call(200, "GET", "/theorems/5000/dependents")
    assert dependents["items"][0] == {"object": name(2), "has": [name(1000)], "lacks": []}

    call(200, "DELETE", "/theorems/5000")
    assert call(200, "GET", "/ask", object=name(2), property=name(1000))["verdict"] == "unknown"
    call(200, "DELETE", "/property", name=name(1000))
    call(200, "DELETE", "/facts/100000")
    call(200, "DELETE", "/object", name=name(2000))


with running():
    fill()
    reach_the_limits()
    contradict_at_the_limits()
    ask_questions()
    go_on_from_pages()
    restore()
    withdraw()
