#!/usr/bin/env python3
"""Runs three sales of 10,000 lots through the built program, and audits what it prints."""
import json
import os
import random
import subprocess
from collections import Counter, defaultdict
from decimal import ROUND_HALF_UP, Decimal

rng = random.Random(1)
grades = ["BP1", "PF1", "PD", "D1"]
gardens = [f"garden {n}" for n in range(150)]

lots = [
    dict(number=n + 1, garden=rng.choice(gardens), grade=rng.choice(grades),
         sacks=rng.choice([20, 40, 50, 80, 120, 200, 440]), kg_per_sack=rng.randint(50, 80),
         reserve=rng.randint(150, 300) / 100)
    for n in range(10_000)
]
buyers = [dict(name=f"buyer {n}", spending_limit=rng.randint(200_000, 2_000_000)) for n in range(101)]
orders = {}
for n in range(10_000):
    sacks = rng.choice([20, 40, 80, 120, 400])
    orders[f"order {n}"] = dict(
        id=f"order {n}", buyer=f"buyer {n % 101}", grade=grades[n % 4],
        gardens=rng.choice([None, rng.sample(gardens, 3)]), sacks=sacks,
        max_price=rng.randint(180, 400) / 100, budget=sacks * rng.randint(120, 260))
splits = [[f"order {n + step}" for step in (0, 4, 8)] for n in range(0, 9_000, 9)]


def cents(dollars):
    return round(dollars * 100)


def price_limit(order, lot):
    for_lot = [each for each in order.get("lot_prices", []) if each["lot"] == lot["number"]]
    for_garden = [each for each in order.get("garden_limits", []) if each["garden"] == lot["garden"]]
    return (for_lot + for_garden + [order])[0]["max_price"]


def brokerage(tea, rate):
    return int((tea * Decimal(str(rate)) / 100).quantize(1, ROUND_HALF_UP))


def tasted(order):
    """The same order, with a few entries in each of its lists of prices, caps and first choices."""
    liked = order["gardens"] or rng.sample(gardens, 3)
    numbers = [number for garden in liked for number in numbers_of[garden, order["grade"]]]
    return dict(
        order, first_choices=rng.sample(numbers, 3),
        lot_prices=[dict(lot=number, max_price=rng.randint(180, 400) / 100) for number in rng.sample(numbers, 3)],
        garden_limits=[dict(garden=garden, max_price=rng.randint(180, 400) / 100, max_sacks=rng.choice([40, 80, 200]))
                       for garden in liked])


def audit(buyers, orders, splits):
    sale = json.dumps(dict(lots=lots, buyers=buyers, instructions=list(orders.values()), splits=splits))
    results = json.loads(subprocess.check_output([os.environ["PROGRAM"], "--json", "-"], input=sale.encode()))

    rates = {buyer["name"]: buyer["brokerage"] for buyer in buyers if "brokerage" in buyer}
    bought, spent, buyer_spent, from_garden = Counter(), Counter(), Counter(), Counter()
    for sold in results["sold"]:
        lot, price, purchases = lots[sold["lot"]["number"] - 1], sold["price"], sold["purchases"]
        assert sum(purchase["sacks"] for purchase in purchases) == lot["sacks"]
        for purchase in purchases:
            order, sacks, cost = orders[purchase["instruction"]], purchase["sacks"], cents(purchase["cost"])
            assert purchase["buyer"] == order["buyer"] and lot["grade"] == order["grade"]
            assert lot["reserve"] <= price <= price_limit(order, lot)
            assert len(purchases) == 1 or sacks % 20 == 0
            tea = sacks * lot["kg_per_sack"] * cents(price)
            if order["buyer"] in rates:
                assert cents(purchase["brokerage"]) == brokerage(tea, rates[order["buyer"]]) == cost - tea
            else:
                assert "brokerage" not in purchase and cost == tea
            bought[order["id"]] += sacks
            from_garden[order["id"], lot["garden"]] += sacks
            spent[order["id"]] += cost
            buyer_spent[order["buyer"]] += cost

    for name, order in orders.items():
        assert bought[name] <= order["sacks"] and spent[name] <= cents(order["budget"])
        for entry in order.get("garden_limits", []):
            assert from_garden[name, entry["garden"]] <= entry["max_sacks"]
    for buyer in buyers:
        assert buyer_spent[buyer["name"]] <= cents(buyer["spending_limit"])

    numbers = sorted(each["lot"]["number"] for each in results["sold"] + results["unsold"])
    assert numbers == [lot["number"] for lot in lots]
    short = [name for name, order in orders.items() if bought[name] < order["sacks"]]
    assert [each["instruction"] for each in results["unfilled"]] == short
    assert len(results["sold"]) > 5_000
    assert sum(len(sold["purchases"]) > 1 for sold in results["sold"]) > 100


audit(buyers, orders, splits)

numbers_of = defaultdict(list)
for lot in lots:
    numbers_of[lot["garden"], lot["grade"]].append(lot["number"])
tasted_orders = {name: tasted(orders[name]) for name in list(orders)[:5_000]}
tasted_splits = [[f"order {n + step}" for step in (0, 4, 8)] for n in range(0, 4_990, 5)]
audit(buyers, tasted_orders, tasted_splits)

charged = [dict(buyer, brokerage=rng.randint(0, 500) / 100) if n % 5 else buyer for n, buyer in enumerate(buyers)]
audit(charged, tasted_orders, tasted_splits)
