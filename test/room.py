#!/usr/bin/env python3
"""Runs joins that don't fit under a real limit on the size of files."""
import os

from harness import stock

LIMIT = 260 * 1024


def refused(*arguments, requests=""):
    """Returns the replies of a command that exits with 1 under the limit."""
    return stock(*arguments, requests=requests, exit_code=1, max_file_size=LIMIT).splitlines()


def refusal(label):
    title = "join 0002.pages into 0001.pages"
    return [
        f"{label}: started {title}",
        f"{label}: refused: no room to {title}: shop/0001.pages: it's too large",
    ]


delivery = "".join(f"set sku-{n:06} 100\n" for n in range(1, 20001))
stock("init", "shop", max_file_size=LIMIT)
stock("run", "shop", requests=delivery + "split at sku-011000\n")
size = os.path.getsize("shop/0001.pages")

assert refused("join", "shop", "sku-000001") == refusal(1)
assert os.path.getsize("shop/0001.pages") == size

result = refused("run", "shop", requests="join sku-000001\nwait\nsell sku-000001 1\n")
assert result == refusal(1) + ["2: ok", "3: ok sku-000001 99"], result

automatic = ["--max-size", "10M", "--quiet-traffic", "1000000"]
result = refused("run", "shop", *automatic, requests="wait\nsell sku-000001 1\n")
assert result == refusal("auto") + ["1: ok", "2: ok sku-000001 98"], result
assert stock("check", "shop", max_file_size=LIMIT) == "ok: 20,000 items in 2 files\n"
