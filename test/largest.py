#!/usr/bin/env python3
"""Runs the built server on the largest building that the quotas allow, with a full year of entries."""
import json, os, subprocess, time, urllib.error, urllib.request
from decimal import Decimal

TOKEN = "the-installers-token-for-tests"
SECTIONS, PIPES, APARTMENTS = 50, 500, 500
YEAR = "from=2024-01-01&to=2024-12-31"


def call(path, body=None, token=TOKEN, method=None):
    request = urllib.request.Request(
        os.environ["URL"] + path,
        data=None if body is None else json.dumps(body).encode(),
        headers={"authorization": "Bearer " + token, "content-type": "application/json"},
        method=method,
    )
    try:
        with urllib.request.urlopen(request, timeout=150) as reply:
            return json.loads(reply.read() or "{}", parse_float=Decimal)
    except urllib.error.HTTPError as refusal:
        return {"status": refusal.code, **json.load(refusal)}


def timed(path, body=None, token=TOKEN, method=None):
    start = time.monotonic()
    reply = call(path, body, token, method)
    print(f"{time.monotonic() - start:6.2f} s  {path}  {reply.get('status', '')}", flush=True)
    return reply


def wait_until_up():
    for _ in range(600):
        try:
            return urllib.request.urlopen(os.environ["URL"] + "/healthz").close()
        except OSError:
            time.sleep(0.1)
    raise SystemExit("the server didn't start")


def lay_out():
    """The mains feed a chain of sections, and the last of them feeds the apartments."""
    def add(kind, **body):
        return call("/buildings/1/" + kind, body)["id"]

    assert call("/buildings", {"name": "Torre"})["id"] == 1
    for n in range(1, SECTIONS + 1):
        add("sections", name=str(n))
        add("tanks", name=str(n), section_id=n, capacity_liters=5000, tolerance_liters=50, depth_cm=2000)
        add("pipes", name=str(n), from_section_id=n - 1 or None, to_section_id=n)
    for n in range(1, APARTMENTS + 1):
        add("apartments", name=str(n))
    for n in range(1, PIPES - SECTIONS + 1):
        add("pipes", name=f"to {n}", from_section_id=SECTIONS, to_apartment_id=n)
    assert call("/buildings/1/pipes", {"name": "extra", "to_section_id": 1})["code"] == "over_quota"


# Each pipe is read 100 times a month, and has had 20 meters. In the chain each is read once less
# than the one before, which gives the search the most zones. Between two rounds an apartment draws
# 100 liters, and three trucks bring 1,000 each.
FILL = f"""
create temp view round as
  select n, timestamptz '2024-01-01 12:00-06' + n / 100 * interval '1 month' + n % 100 * interval '6 hours' as at
  from generate_series(0, 1199) n;
insert into reading (building_id, pipe_id, earliest, latest, liters)
  select 1, id, at, at, n * case when id = 1 then 42000 when id <= {SECTIONS} then 45000 else 100 end
  from pipe, round where id > {SECTIONS} or n % 20 <> 1 or n / 20 >= id;
update reading set serial = 'M', rolls_over_at_liters = 100000000000, resolution_liters = 1,
    tolerance_percent = 2, old_meter_liters = nullif(liters, 0)
  where earliest in (select at from round where n % 60 = 0);
insert into level (building_id, tank_id, earliest, latest, liters)
  select 1, id, at, at, 2500 from tank, round;
insert into delivery (building_id, tank_id, earliest, latest, liters, tolerance_percent, bill)
  select 1, 1, at + h * interval '1 hour', at + h * interval '1 hour', 1000, 5, 9999999.99
  from round, generate_series(1, 3) h;
analyze reading, level, delivery, pipe;
"""


def run_sql(statements):
    subprocess.run(["psql", os.environ["DATABASE_URL"], "-qc", statements], check=True)


def check_quotas():
    for path, body in [
        ("tanks/1/deliveries", {"at": "2024-06-30", "liters": 1, "bill": 1}),
        ("tanks/1/levels", {"at": "2024-06-30", "liters": 1}),
        ("pipes/500/readings", {"at": "2024-12-31", "liters": 200_000}),
    ]:
        assert call("/buildings/1/" + path, body)["code"] == "over_quota"

    reading = {"at": "2025-01-01", "liters": 200_000}
    meter = {"serial": "M", "rolls_over_at_liters": 1_000_000, "resolution_liters": 1}
    assert call("/buildings/1/pipes/500/readings", {**reading, "fitting": {"meter": meter}})["code"] == "over_quota"
    assert timed("/buildings/1/pipes/500/readings", {**reading, "rolled_over": True})["code"] == "no_rollover"
    assert "id" in timed("/buildings/1/pipes/500/readings", reading)


def check_balance():
    report = timed("/buildings/1/balance?" + YEAR)
    assert report["findings"] == [] and len(report["sections"]) == SECTIONS, report["findings"]

    # A load that's far too large for the cistern can only have been lost there.
    run_sql("update delivery set liters = 100000000 where id = 900")
    leaks = timed("/leaks?" + YEAR)["items"]
    assert [leak["finding"]["sections"] for leak in leaks] == [[{"id": 1, "name": "1"}]], leaks


def check_centimeters():
    """Every level is turned into centimeters, and one tank is made as large as it can be."""
    run_sql("update level set cm = 1000, liters = null")
    leaks = timed("/leaks?" + YEAR)["items"]
    assert [leak["finding"]["sections"] for leak in leaks] == [[{"id": 1, "name": "1"}]], leaks

    tank = {"name": "50", "capacity_liters": 100_000_000, "tolerance_liters": 100_000_000}
    path = "/buildings/1/tanks/50"
    assert timed(path, {**tank, "depth_cm": 999}, method="PUT")["code"] == "level_too_high"
    assert timed(path, {**tank, "depth_cm": 2000}, method="PUT") == {}
    assert call(path + "/levels", {"at": "2024-06-30", "cm": 2000})["code"] == "over_quota"
    assert "id" in timed(path + "/levels", {"at": "2025-01-01", "cm": 2000})
    levels = timed(path + "/levels?limit=100")["items"]
    assert [level["liters"] for level in levels] == [100_000_000] + [50_000_000] * 99


def check_tank_days():
    tank = {"name": "1", "capacity_liters": 5000, "tolerance_liters": 50, "depth_cm": 2000, "from": "2024-01-01"}
    path = "/buildings/1/tanks/1"
    assert timed(path, {**tank, "until": "2024-12-25"}, method="PUT")["code"] == "outside_days"
    assert timed(path, {**tank, "until": "2024-12-26"}, method="PUT") == {}


def check_shares():
    trucks = timed("/buildings/1/shares?month=2024-06")["trucks"]
    assert len(trucks) == 300
    for truck in trucks:
        paid = sum(share["pesos"] for share in truck["apartments"]) + truck["common"]["pesos"]
        assert paid == truck["delivery"]["bill"]

    call("/buildings/1/people", {"name": "Ana", "role": "resident", "apartment_id": 1})
    token = call("/buildings/1/people/1/token", {})["token"]
    own = timed("/buildings/1/my-share?month=2024-06", token=token)
    assert own["pesos"] == sum(truck["apartments"][0]["pesos"] for truck in trucks) > 0


def check_uncounted_mains():
    before = call("/buildings/1/shares?month=2024-06")
    run_sql("delete from reading where pipe_id = 1")
    after = timed("/buildings/1/shares?month=2024-06")
    assert after["mains_uncounted"] and not before["mains_uncounted"]

    # June has 99 whole steps, 12 of the 150 hours of the one before, and 114 of the next one's 126.
    assert after["building_liters"] == 99 * 45_000 + 45_000 * 12 // 150 + 45_000 * 114 // 126


def check_removal():
    """By now the mains have no readings of their own."""
    assert timed("/buildings/1/pipes/1", method="DELETE")["code"] == "may_have_had_water"


def run(*checks):
    server = subprocess.Popen([os.environ["PROGRAM"]], env={**os.environ, "INSTALLER_TOKEN": TOKEN})
    try:
        wait_until_up()
        lay_out()
        run_sql(FILL)
        for check in checks:
            check()
    finally:
        server.terminate()
        server.wait()


if __name__ == "__main__":
    run(check_quotas, check_balance, check_centimeters, check_tank_days, check_shares, check_uncounted_mains, check_removal)
