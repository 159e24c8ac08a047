#!/usr/bin/env python3
"""Renames a property while 100 students each have 100 theorems waiting, in the longest names."""
from service import call, running, sql

# Every theorem names the property, and every other name is different.
FILL = """
insert into account (name, name_key, role) select n, n, 'student' from generate_series(2, 101) n;
insert into suggestion (entry, suggested_by)
  select jsonb_build_object(
      'kind', 'theorem', 'lacks', array[]::text[], 'conclusion', 'Compact', 'holds', true,
      'premises', array(select rpad(n || ' ' || i, 100, ' Lindelöf') from generate_series(1, 10) i),
      'source', repeat('s', 2000)),
    2 + n % 100
  from generate_series(1, 10000) n;
"""

with running():
    call(201, "POST", "/properties", {"name": "compact"})
    sql(FILL)
    call(200, "PATCH", "/property", {"name": "quasicompact"}, name="compact")
    for number in [1, 10000]:
        assert call(200, "GET", f"/suggestions/{number}")["entry"]["conclusion"] == "quasicompact"
