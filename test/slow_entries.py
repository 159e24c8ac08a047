#!/usr/bin/env python3
"""Checks that one entry that's slow to check is answered in 20 seconds, and holds up no withdrawal.

Each of p1 to p989 implies the next, and 4,001 more theorems mention nine of those each. None has an
absence, so nothing here takes cases.
"""
import random
from concurrent.futures import ThreadPoolExecutor
from time import sleep

from service import call, running, send, sql


def fill(rng):
    premises = [f"({n}, {n})" for n in range(1, 990)]
    for number in range(990, 4991):
        premises += [f"({number}, {each})" for each in [999] + rng.sample(range(1, 990), 9)]

    sql(f"""
        insert into property (name, name_key, description) select 'p' || n, 'p' || n, '' from generate_series(1, 1000) n;
        insert into object (name, name_key, description) select n, n, '' from generate_series(1, 2000) n;
        insert into theorem (conclusion_id, source, recorded_by)
          select case when n < 990 then n + 1 else 1000 end, '', 1 from generate_series(1, 4990) n;
        insert into premise values {", ".join(premises)};
        insert into fact (object_id, property_id, holds, source, recorded_by)
          select n, 990, false, '', 1 from generate_series(1, 2000) n;
        analyze property, object, theorem, premise, fact;
        """)


def ahead_of_withdrawal(fact, path, body=None):
    """Sends an entry, and withdraws a fact just behind it. Returns the entry's status or code."""
    with ThreadPoolExecutor() as pool:
        entry = pool.submit(send, "POST", path, body)
        sleep(0.1)
        call(200, "DELETE", f"/facts/{fact}")
        status, reply, seconds = entry.result()

    print(f"{seconds:6.2f} s  {status} POST {path}", flush=True)
    assert seconds < 20
    assert call(200, "GET", f"/facts/{fact}")["withdrawn_by"] == "the owner"
    return reply.get("code", status)


WITH_ABSENCES = {"lacks": [f"p{n}" for n in range(1, 11)], "conclusion": "p998"}

with running():
    fill(random.Random(1))
    assert ahead_of_withdrawal(1, "/theorems", WITH_ABSENCES) in (201, "too_hard")
