#!/usr/bin/env python3
"""Runs joins that don't fit under a real limit on the size of files."""
import os
import resource
import subprocess

LIMIT = 260 * 1024


def stock(*arguments, requests="", is_limited=True):
    def limit():
        if is_limited:
            resource.setrlimit(resource.RLIMIT_FSIZE, (LIMIT, LIMIT))

    command = [os.environ["PROGRAM"], *arguments]
    run = subprocess.run(command, input=requests, capture_output=True, text=True, preexec_fn=limit)
    return run.returncode, run.stdout.splitlines()


def refusal(label):
    title = "join 0002.pages into 0001.pages"
    return [
        f"{label}: started {title}",
        f"{label}: refused: no room to {title}: shop/0001.pages: it's too large",
    ]


delivery = "".join(f"set sku-{n:06} 100\n" for n in range(1, 20001))
stock("init", "shop")
stock("run", "shop", requests=delivery + "split at sku-011000\n", is_limited=False)
size = os.path.getsize("shop/0001.pages")

assert stock("join", "shop", "sku-000001") == (1, refusal(1))
assert os.path.getsize("shop/0001.pages") == size

result = stock("run", "shop", requests="join sku-000001\nwait\nsell sku-000001 1\n")
assert result == (1, refusal(1) + ["2: ok", "3: ok sku-000001 99"]), result

automatic = ["--max-size", "10M", "--quiet-traffic", "1000000"]
result = stock("run", "shop", *automatic, requests="wait\nsell sku-000001 1\n")
assert result == (1, refusal("auto") + ["1: ok", "2: ok sku-000001 98"]), result
assert stock("check", "shop") == (0, ["ok: 20,000 items in 2 files"])
