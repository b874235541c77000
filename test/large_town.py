#!/usr/bin/env python3
"""Runs the built program on cities, and on plots that are divided into very many parts."""
import datetime
import json
import os
import subprocess
from decimal import Decimal


def settle(**entries):
    register = {"as_of": "2027-01-08", "zones": [{"id": "W2", "ratio": 0.5}], **entries}
    run = subprocess.run(
        [os.environ["PROGRAM"], "--json", "-"],
        input=json.dumps(register), stdout=subprocess.PIPE, text=True, check=True,
    )
    return json.loads(run.stdout, parse_float=Decimal)


def plot(name, land):
    return {"id": name, "zone": "W2", "land": land}


def division(name, parts):
    parts = [{"id": part, "land": land} for part, land in parts]
    return {"plot": name, "date": "2010-01-01", "parts": parts}


def building(site, area):
    return {"id": site, "plot": site, "floor_area": area}


def transfer(giver, receiver, area):
    return {"id": receiver, "date": "2020-01-01", "from": giver, "to": receiver, "floor_area": area}


def application(site, area, priority):
    return {"id": site, "plot": site, "filed": "2026-01-01", "priority": priority, "floor_area": area}


def replacement(site, area):
    return {**application(site, area, 1), "minimum": 1, "replaces": [site]}


def kept(name, site, area, date, replaces):
    return {"id": name, "plot": site, "floor_area": area, "date": date, "replaces": replaces}


def day(number):
    return str(datetime.date(1800, 1, 1) + datetime.timedelta(days=number))


def granted(settlement):
    return {d["application"]: d["granted"] for d in settlement["decisions"] if d["granted"] > 0}


def check_city(count):
    """Each block has 100 left for b and c, and gets 50 back from its neighbor n."""
    blocks = range(count)
    settlement = settle(
        plots=[plot(f"{kind}{i}", 1000) for i in blocks for kind in "pn"],
        divisions=[division(f"p{i}", [(f"a{i}", 400), (f"b{i}", 300), (f"c{i}", 300)]) for i in blocks],
        adjoining=[[f"a{i}", f"n{i}"] for i in blocks],
        buildings=[building(f"a{i}", 400) for i in blocks],
        transfers=[transfer(f"n{i}", f"a{i}", 50) for i in blocks],
        applications=[application(f"{kind}{i}", 150, priority)
                      for i in blocks for kind, priority in [("b", 2), ("c", 1)]],
    )
    assert granted(settlement) == {f"c{i}": 150 for i in blocks}


def check_estate(count):
    """Lots are cut off one at a time. The manor on the rest uses half of their area."""
    lots = range(count)
    settlement = settle(
        plots=[plot("rest0", 100 * (count + 1))],
        divisions=[division(f"rest{i}", [(f"lot{i}", 100), (f"rest{i + 1}", 100 * (count - i))]) for i in lots],
        adjoining=[[f"lot{i}", f"rest{count}"] for i in lots],
        buildings=[building(f"rest{count}", 50 + 25 * count)],
        applications=[application(f"lot{i}", 50, i) for i in lots],
    )
    assert granted(settlement) == {f"lot{i}": 50 for i in range(count // 2)}


def check_renewal(count, depth):
    """Every plot's house is replaced: on whole plots, and on the lots of two overbuilt estates."""
    whole = [f"p{i}" for i in range(count)]
    wide = [f"w{i}" for i in range(count)]
    deep = [f"lot{i}" for i in range(depth)]
    sites = whole + wide + deep
    settlement = settle(
        plots=[plot(site, 100) for site in whole]
        + [plot("wide", 100 * count), plot("rest0", 100 * (depth + 1))],
        divisions=[division("wide", [(site, 100) for site in wide])]
        + [division(f"rest{i}", [(deep[i], 100), (f"rest{i + 1}", 100 * (depth - i))]) for i in range(depth)],
        buildings=[building(site, 50) for site in sites]
        + [{**building(site, 20), "id": f"shed on {site}", "demolished": "2020-01-01"} for site in sites]
        + [{**building(wide[0], 10), "id": "excess"}, building(f"rest{depth}", 60)],
        applications=[replacement(site, 60) for site in sites],
    )
    assert granted(settlement) == {**dict.fromkeys(whole, 50), **dict.fromkeys(wide + deep, 40)}


def check_kept(count, depth):
    """Flats are kept on every lot of two estates, one hall replaces a street, and one plot is rebuilt again and again."""
    wide = [f"w{i}" for i in range(count)]
    deep = [f"lot{i}" for i in range(depth)]
    street = [{**building("street", 1), "id": f"s{i}", "demolished": day(1 + i)} for i in range(count)]
    settlement = settle(
        plots=[plot("wide", 100 * count), plot("rest0", 100 * (depth + 1))]
        + [plot(site, 2 * count + 20) for site in ["street", "chain"]],
        divisions=[division("wide", [(site, 100) for site in wide])]
        + [division(f"rest{i}", [(deep[i], 100), (f"rest{i + 1}", 100 * (depth - i))]) for i in range(depth)],
        buildings=[{**building(site, 30), "demolished": "2022-01-01"} for site in wide + deep]
        + [kept(f"flats on {site}", site, 40, "2020-01-01", [site]) for site in wide + deep]
        + street + [kept("hall", "street", count, day(0), [house["id"] for house in street])]
        + [kept(f"c{i}", "chain", 1 + i, day(i), [f"c{i - 1}"] if i else []) for i in range(count)],
        applications=[{**application(site, 60, 1), "minimum": 1} for site in wide + deep + ["street", "chain"]],
    )
    assert granted(settlement) == dict.fromkeys(wide + deep + ["street", "chain"], 10)


def check_separated_and_in_turn(count):
    """A hall replaces a house on every lot before the estate is divided, and one house has consent after consent."""
    lots = [f"w{i}" for i in range(count)]
    turns = [
        {**kept(f"c{i}", "turns", count - abs(count - 2 * i) + 1, day(90_000 + i), ["turns"]), "demolished": day(90_001 + i)}
        for i in range(count)
    ]
    settlement = settle(
        plots=[plot("wide", 100 * count), plot("turns", 2 * count + 22)],
        divisions=[division("wide", [(site, 100) for site in lots])],
        buildings=[building(site, 40) for site in lots] + [kept("hall", lots[0], 40, "2000-01-01", lots)]
        + [building("turns", 1)] + turns,
        applications=[{**application(site, 60, 1), "minimum": 1} for site in lots + ["turns"]],
    )
    assert granted(settlement) == dict.fromkeys(lots + ["turns"], 10)


def check_largest_values():
    most = 1_000_000_000
    settlement = settle(
        zones=[{"id": "W2", "ratio": 1000, "max_given_percent": 100_000, "max_received_percent": 100_000}],
        plots=[plot("p", most), plot("n", most)],
        divisions=[division("p", [("a", most - 1), ("b", 1)])],
        adjoining=[["a", "n"]],
        buildings=[building("a", most)],
        transfers=[transfer("n", "a", most)],
        applications=[application("a", most, -(2**63)), application("b", 1000, 2**63 - 1)],
    )
    assert granted(settlement) == {"a": most, "b": 1000}


check_city(25_000)
check_estate(2_000)
check_renewal(50_000, 2_000)
check_kept(50_000, 2_000)
check_separated_and_in_turn(50_000)
check_largest_values()
