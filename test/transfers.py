#!/usr/bin/env python3
"""Kills the built program as it transfers among more files than it keeps open, beside a reader.

Every report has to have the same total. After each kill, the store has to hold just what some first
part of the transfers would leave, and that part has to include every one that was confirmed.
"""
import random
import time
from concurrent.futures import ThreadPoolExecutor

from harness import run_until_killed, stock

KEYS = [f"sku-{n:05}" for n in range(6000)]
FILES, ROUNDS, LINES, HELD = 150, 12, 1500, 1000
rng = random.Random(1)


def stored_items():
    items = {key: int(held) for key, held in map(str.split, stock("list", "store").splitlines())}
    assert sum(items.values()) == HELD * len(KEYS), "a report shows half of a transfer"
    return items


def make_request(index):
    if index % 500 == 0:
        return rng.choice([["split"], ["join", rng.choice(KEYS)]])
    return ["transfer", *rng.sample(KEYS, 2), str(rng.randrange(1, 10))]


def read_beside(process):
    while process.poll() is None:
        stored_items()


stock("init", "store", "--page-size", "1024")
stock("run", "store", requests="".join(f"set {key} {HELD}\n" for key in KEYS))
cuts = KEYS[:: len(KEYS) // FILES][1:]
stock("run", "store", requests="".join(f"split at {key}\n" for key in cuts))
model = stored_items()

for round_number in range(ROUNDS):
    requests = [make_request(index) for index in range(LINES)]
    lines = [" ".join(request) + "\n" for request in requests]
    with ThreadPoolExecutor(1) as pool, run_until_killed("store", lines, batch=300, step=1) as run:
        reader = pool.submit(read_beside, run.process)
        run.read_replies(rng.randrange(LINES // 2))
        time.sleep(rng.random() / 10)

    reader.result()
    confirmed = run.last_confirmed_line()
    stock("check", "store")
    items = stored_items()
    for line, request in enumerate(requests, 1):
        if line > confirmed and model == items:
            break
        if request[0] == "transfer":
            _, source, target, count = request
            model[source] -= int(count)
            model[target] += int(count)

    assert items == model, f"the stock is wrong after round {round_number}"

assert model != dict.fromkeys(KEYS, HELD), "no transfer was made"
