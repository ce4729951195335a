#!/usr/bin/env python3
"""Looks for one shutoff's leak in a year's balance of the largest building. It takes about a minute.

After `stet build`, on an empty database:

    PROGRAM=tmp/main PORT=8080 URL=http://127.0.0.1:8080 DATA=$(mktemp -d) kit/bin/with-database slow/year_of_shutoffs.py
"""
import pathlib, sys

sys.path.insert(0, str(pathlib.Path(__file__).parent.parent / "test"))
from largest import YEAR, run, timed
from largest_shutoffs import check_one_liter, shut


def check_balance():
    found = timed("/buildings/1/balance?" + YEAR)["findings"]
    alone = [each for each in found if each["sections"] == [{"id": 25, "name": "25"}]]
    assert [(each["kind"], each["least_liters"]) for each in alone] == [("leak", 1)], found


run(shut, check_one_liter, check_balance)
