"""Empties and fills the cabinet by SQL, which is much quicker than recording each entry."""
from typing import NamedTuple

from service import sql

TABLES = "property, object, theorem, premise, fact"
OWNER = 1


class Theorem(NamedTuple):
    has: list
    lacks: list
    conclusion: int
    holds: bool = True
    is_withdrawn: bool = False


def empty():
    sql(f"truncate {TABLES} restart identity")


def fill(properties, objects, theorems, facts=(), description=""):
    """Fills an empty cabinet, and checks nothing. The names have to be in lower case.

    Each list is numbered from 1, and theorems and facts use those numbers. A fact is an object, a
    property and whether it holds.
    """
    for table, names in [("property", properties), ("object", objects)]:
        insert(f"{table} (name, name_key, description)", [(name, name, description) for name in names])

    insert("theorem (conclusion_id, holds, source, recorded_by, withdrawn_by)", [
        (each.conclusion, each.holds, "", OWNER, OWNER if each.is_withdrawn else None) for each in theorems
    ])
    insert("premise (theorem_number, property_id, is_absence)", [
        (number, premise, premise in each.lacks)
        for number, each in enumerate(theorems, start=1)
        for premise in [*each.has, *each.lacks]
    ])
    insert("fact (object_id, property_id, holds, source, recorded_by)", [(*fact, "", OWNER) for fact in facts])
    sql(f"analyze {TABLES}")


def insert(columns, rows):
    lines = "".join("\t".join(map(str, row)) + "\n" for row in rows)
    sql(f"copy {columns} from stdin null 'None';\n{lines}\\.\n")
