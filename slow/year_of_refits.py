#!/usr/bin/env python3
"""Looks for an old leak and a new one in a year of the largest building, whose tanks come and go.

Run it as year_of_shutoffs.py says.
"""
import pathlib, sys

sys.path.insert(0, str(pathlib.Path(__file__).parent.parent / "test"))
from largest import YEAR, run, run_sql, timed

# Each tank but the first is in use for days of its own. In January and in November, a load that's far
# too large goes into the first.
REFIT = """
update tank set first_day = date '2024-01-01' + id::int * 3, last_day = date '2024-12-31' - id::int * 3
  where id > 1;
delete from level using tank where tank.id = tank_id
  and (earliest at time zone 'America/Mexico_City')::date not between first_day and last_day;
update delivery set liters = case when earliest < '2024-06-01' then 100000000 else 1000000 end
  where earliest in ('2024-01-10 13:00-06', '2024-11-10 13:00-06');
"""


def check_leaks():
    run_sql(REFIT)
    found = [leak["finding"] for leak in timed("/leaks?" + YEAR)["items"]]
    assert [each["sections"] for each in found] == [[{"id": 1, "name": "1"}]] * 2, found
    assert found[0]["to"]["latest"] <= found[1]["from"]["earliest"] < "2024-11-11", found


run(check_leaks)
