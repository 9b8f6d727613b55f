#!/usr/bin/env python3
"""Kills the built program again and again while it edits, splits and joins.

After each kill, the store has to pass its check, and hold exactly what some first part of the
edits would leave. That part has to include every edit that was confirmed.
"""
import os
import random
import time

from harness import run_until_killed, stock

ITEMS, ROUNDS, LINES = 5000, 40, 1500
rng = random.Random(1)


def stored_items():
    return dict(line.split() for line in stock("list", "store").splitlines())


def random_key():
    return f"sku-{rng.randrange(ITEMS):05}"


def make_requests(round_number):
    """Each edit sets a quantity that's never used again, so the store shows how far they got."""
    requests = []
    for index in range(LINES):
        if index % 250 == 0:
            requests.append(rng.choice([["split"], ["join", random_key()]]))
        else:
            requests.append(["set", random_key(), str(round_number * LINES + index)])
    return requests


stock("init", "store", "--page-size", "1024")
stock("run", "store", requests="".join(f"set sku-{n:05} 0\n" for n in range(ITEMS)))
model = stored_items()
kills_in_a_move = 0

for round_number in range(1, ROUNDS + 1):
    requests = make_requests(round_number)
    lines = [" ".join(request) + "\n" for request in requests]
    with run_until_killed("store", lines, batch=25, step=8) as run:
        run.read_replies(rng.randrange(LINES // 2))
        time.sleep(rng.random() / 200)

    confirmed = run.last_confirmed_line()
    moves = [reply for reply in run.replies if ".pages" in reply]
    kills_in_a_move += bool(moves) and "started" in moves[-1]

    stock("check", "store")
    items = stored_items()
    edits = [(line, r[1], r[2]) for line, r in enumerate(requests, 1) if r[0] == "set"]
    kept = max((line for line, key, quantity in edits if items[key] == quantity), default=0)
    model.update((key, quantity) for line, key, quantity in edits if line <= kept)
    assert kept >= confirmed, f"line {confirmed} was confirmed, but only {kept} were kept"
    assert items == model, f"the stock is wrong after round {round_number}"

assert kills_in_a_move > 0, "no kill landed in a split or a join"

stock("run", "store")
owners = sorted(row.split()[2] for row in stock("ranges", "store").splitlines()[1:])
assert owners == sorted(name for name in os.listdir("store") if name.endswith(".pages"))
