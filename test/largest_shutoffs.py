#!/usr/bin/env python3
"""Runs the built server on the largest building, with every pipe in 100 shutoffs a month for a year."""
from largest import PIPES, call, run, run_sql, timed

PATH = "/buildings/1/shutoffs"
EVERY_PIPE = list(range(1, PIPES + 1))

# Each shutoff is from a round until an hour before the next, so no meter has two readings in one.
# Every other round's levels are moved to the end of the shutoff before, which makes that a test.
SHUT = """
insert into shutoff (building_id, from_earliest, from_latest, until_earliest, until_latest)
  select 1, at, at, at + interval '5 hours', at + interval '5 hours'
  from (select distinct earliest as at from level order by 1) round;
insert into shut_pipe select 1, shutoff.id, pipe.id from shutoff, pipe;
update level set earliest = earliest - interval '1 hour', latest = latest - interval '1 hour'
  where earliest in (select from_latest from shutoff where id % 2 = 0);
analyze shutoff, shut_pipe, level;
"""


def shut():
    run_sql(SHUT)


def check_entries():
    assert len(timed(PATH + "?limit=100")["items"]) == 100
    assert call(PATH, {"pipe_ids": [1], "from": "2024-06-30"})["code"] == "over_quota"
    assert "id" in timed(PATH, {"pipe_ids": EVERY_PIPE, "from": "2023-06-01", "until": "2023-06-09"})
    assert timed(PATH, {"pipe_ids": EVERY_PIPE, "until": "2025-02-01"})["code"] == "ran_while_shut"
    assert "id" in timed("/buildings/1/pipes/500/readings", {"at": "2025-01-02", "liters": 200_000})


def check_one_liter():
    """In one shutoff, one tank falls by a liter more than its tolerance explains."""
    run_sql("""update level set liters = 2399
      where tank_id = 25 and earliest = (select until_latest from shutoff where id = 777)""")
    verdicts = [section["verdict"] for section in timed(PATH + "/777/test")["sections"]]
    assert verdicts[1:] == ["holds"] * 23 + ["leak"] + ["holds"] * 25, verdicts


def check_centimeters():
    """A centimeter is 2.5 liters, so tolerances and rounding explain a fall of 41, and not of 42."""
    run_sql("""update level set liters = null, cm = case
      when earliest <> (select until_latest from shutoff where id = 779) then 1000
      when tank_id = 25 then 958 else 959 end
      where earliest in (select unnest(array[from_latest, until_latest]) from shutoff where id = 779)""")
    verdicts = [section["verdict"] for section in timed(PATH + "/779/test")["sections"]]
    assert verdicts[1:] == ["holds"] * 23 + ["leak"] + ["holds"] * 25, verdicts


def check_shares():
    assert len(timed("/buildings/1/shares?month=2024-06")["trucks"]) == 300


def check_unended():
    """Every pipe is shut for good in 2025, and one meter is then found to have run since its last reading."""
    assert "id" in timed(PATH, {"pipe_ids": EVERY_PIPE, "from": "2025-01-03"})
    assert "id" in call("/buildings/1/pipes/499/readings", {"at": "2025-03-01", "liters": 200_000})
    assert not timed("/buildings/1/shares?month=2024-11")["is_provisional"]
    assert timed("/buildings/1/shares?month=2025-06")["is_provisional"]
    assert "id" in call("/buildings/1/pipes/499/readings", {"at": "2025-03-02", "liters": 200_000})
    assert not timed("/buildings/1/shares?month=2025-06")["is_provisional"]


def check_longest():
    """With every meter standing still, a shutoff of the whole year is checked against all the readings."""
    run_sql("update reading set liters = 0, old_meter_liters = old_meter_liters * 0")
    assert "id" in timed(PATH, {"pipe_ids": EVERY_PIPE, "until": "2025-02-01"})


if __name__ == "__main__":
    run(shut, check_entries, check_one_liter, check_centimeters, check_shares, check_unended, check_longest)
