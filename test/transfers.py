#!/usr/bin/env python3
"""Kills the built program as it transfers among more files than it keeps open, beside a reader.

Every report has to have the same total. After each kill, the store has to hold just what some first
part of the transfers would leave, and that part has to include every one that was confirmed.
"""
import os
import random
import subprocess
import time
from concurrent.futures import ThreadPoolExecutor

PROGRAM = os.environ["PROGRAM"]
KEYS = [f"sku-{n:05}" for n in range(6000)]
FILES, ROUNDS, LINES, HELD = 150, 12, 1500, 1000
rng = random.Random(1)


def stock(*arguments, requests=""):
    return subprocess.run(
        [PROGRAM, *arguments], input=requests, stdout=subprocess.PIPE, text=True, check=True
    ).stdout


def stored_items():
    items = {key: int(held) for key, held in map(str.split, stock("list", "store").splitlines())}
    assert sum(items.values()) == HELD * len(KEYS), "a report shows half of a transfer"
    return items


def make_request(index):
    if index % 500 == 0:
        return rng.choice([["split"], ["join", rng.choice(KEYS)]])
    return ["transfer", *rng.sample(KEYS, 2), str(rng.randrange(1, 10))]


def read_beside(process):
    while process.poll() is None:
        stored_items()


def run_until_killed(requests):
    with open("requests", "w+") as file, ThreadPoolExecutor(1) as pool:
        file.writelines(" ".join(request) + "\n" for request in requests)
        file.seek(0)
        command = [PROGRAM, "run", "store", "--batch", "300", "--step", "1"]
        with subprocess.Popen(command, stdin=file, stdout=subprocess.PIPE, text=True) as process:
            reader = pool.submit(read_beside, process)
            replies = [process.stdout.readline() for _ in range(rng.randrange(LINES // 2))]
            time.sleep(rng.random() / 10)
            process.kill()
            replies += process.stdout.readlines()
        reader.result()
        return replies


stock("init", "store", "--page-size", "1024")
stock("run", "store", requests="".join(f"set {key} {HELD}\n" for key in KEYS))
cuts = KEYS[:: len(KEYS) // FILES][1:]
stock("run", "store", requests="".join(f"split at {key}\n" for key in cuts))
model = stored_items()

for round_number in range(ROUNDS):
    requests = [make_request(index) for index in range(LINES)]
    replies = run_until_killed(requests)
    confirmed = max((int(r.split(":")[0]) for r in replies if ": ok sku-" in r), default=0)

    stock("check", "store")
    items = stored_items()
    for line, request in enumerate(requests, 1):
        if line > confirmed and model == items:
            break
        if request[0] == "transfer":
            _, source, target, count = request
            model[source] -= int(count)
            model[target] += int(count)

    assert items == model, f"the stock is wrong after round {round_number}"

assert model != dict.fromkeys(KEYS, HELD), "no transfer was made"
