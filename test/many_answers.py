#!/usr/bin/env python3
"""Reports 5,000 answers to the built server, far more than a shop gathers about one sample. It then
restarts the server, and compares its forecast with one that's found by trying every price, with
no quote and with a full one. It reads the counter's cards with 500 more samples. It also sends the
longest staircase and the longest list of breaks that fit in a request, to see that they're read
quickly."""
import random
import tempfile
import time
import urllib.error
from concurrent.futures import ThreadPoolExecutor
from decimal import Decimal
from fractions import Fraction

import built_server

SETUP, UNIT, AUDIENCE = 300_000, 450, 1_000  # The costs are in cents.
MINIMUM, BREAKS = 150, [(200, 430), (300, 400), (420, 310), (600, 290), (5_000, 50)]


def report(buyer, sample_id, answer):
    offer = "no_interest" if answer is None else {"up_to": answer / 100}
    buyer.call("answers/report", sample_id=sample_id, offer=offer)


def cents(amount):
    return int(Decimal(amount) * 100)


def outcome_at(price, answers, minimum, breaks):
    """Returns the profit and the order. Within one unit cost, a larger order never costs less."""
    buyers = sum(answer is not None and price <= answer for answer in answers)
    sales = AUDIENCE * Fraction(buyers, len(answers))
    cost, order = min(
        (quantity * min([UNIT] + [unit for start, unit in breaks if quantity >= start]), quantity)
        for quantity in [sales, minimum] + [start for start, _ in breaks]
        if quantity >= sales and quantity >= minimum
    )
    return sales * price - cost - SETUP, order


def check_forecast(forecast, answers, minimum=0, breaks=()):
    # The last of these prices is one at which nobody would buy.
    prices = range(1, max(filter(None, answers)) + 2)
    profits = {price: outcome_at(price, answers, minimum, breaks)[0] for price in prices}
    best = max(profits, key=lambda price: (profits[price], -price))
    _, order = outcome_at(best, answers, minimum, breaks)
    in_ranges = [p for r in forecast["break_even"] for p in range(cents(r["low"]), cents(r["high"]) + 1)]
    assert forecast["sample"]["demand"]["asked"] == len(answers)
    assert cents(forecast["best"]["price"]) == best
    assert cents(forecast["best"]["profit"]) == profits[best] // 1
    assert forecast["best"]["order"]["quantity"] == (order + Fraction(1, 2)) // 1
    assert in_ranges and in_ranges == [price for price in profits if profits[price] >= 0]


def check_cards(buyer, plain, busy_sample):
    """The newest sample has enough answers too, so the unasked go before both."""
    added = [buyer.call("samples/add", new=plain) for _ in range(500)]
    for _ in range(30):
        report(buyer, added[-1], 1_000)
    cards = [(card["sample"]["id"], card["needs_answers"]) for card in buyer.call("cards/list")]
    assert cards == [(it, True) for it in reversed(added[:-1])] + [(added[-1], False), (busy_sample, False)]


def seconds_to_refuse(buyer, seen, reason):
    """Returns the least time of several tries, since the machine may be busy."""
    times = []
    for _ in range(5):
        began = time.monotonic()
        try:
            buyer.call("samples/delete", seen=seen)
        except urllib.error.HTTPError as refusal:
            times.append(time.monotonic() - began)
            assert reason in refusal.read().decode()
    assert len(times) == 5
    return min(times)


def check_longest_staircase(buyer, sample):
    """Anyone who is signed in can send one, and it's read before they're asked to be the buyer."""
    size = 55_000
    steps = [{"price": at + 1, "buyers": size - at} for at in range(size)]
    in_order = seconds_to_refuse(buyer, sample | {"demand": {"asked": size, "steps": steps}}, "changed_elsewhere")

    # This one is as long to parse, but is refused at its first step.
    out_of_order = seconds_to_refuse(buyer, sample | {"demand": {"asked": 0, "steps": steps}}, "seen.demand")
    assert in_order < 4 * out_of_order, f"{in_order:.2f} s, against {out_of_order:.2f} s"


def check_longest_quote(buyer, details):
    """Comparing each pair of these would take minutes, so they have to be counted first."""
    size = 55_000
    breaks = [{"quantity": at + 1, "unit": size - at} for at in range(size)]
    try:
        buyer.call("samples/add", new=details | {"costs": details["costs"] | {"unit": 100_000, "breaks": breaks}})
    except urllib.error.HTTPError as refusal:
        assert "at most five" in refusal.read().decode()
    else:
        raise AssertionError("the quote was accepted")


def main():
    rng = random.Random(1)
    answers = [None if rng.random() < 0.3 else rng.randint(1, 3_000) for _ in range(5_000)]
    costs = {"setup": SETUP / 100, "unit": UNIT / 100, "audience": AUDIENCE}
    quote = {"minimum": MINIMUM, "breaks": [{"quantity": start, "unit": unit / 100} for start, unit in BREAKS]}
    plain = {"product": {"name": "Mug"}, "costs": costs}

    with tempfile.TemporaryDirectory() as data:
        with built_server.running(data) as buyer, ThreadPoolExecutor(4) as tills:
            mug = buyer.call("samples/add", new=plain)
            list(tills.map(lambda answer: report(buyer, mug, answer), answers))
        with built_server.running(data) as buyer:
            forecast = buyer.call("forecasts/one", id=mug)
            check_longest_staircase(buyer, forecast["sample"])
            check_longest_quote(buyer, plain)
            buyer.call("samples/update", id=mug, change={"was": plain, "now": plain | {"costs": costs | quote}})
        with built_server.running(data) as buyer:
            quoted_forecast = buyer.call("forecasts/one", id=mug)
            check_cards(buyer, plain, mug)

    check_forecast(forecast, answers)
    check_forecast(quoted_forecast, answers, MINIMUM, BREAKS)
    assert quoted_forecast["best"]["order"]["unsold"] > 0


main()
