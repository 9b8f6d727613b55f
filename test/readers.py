#!/usr/bin/env python3
"""Runs the built program's readers beside editors that sell, split, join and get killed."""
import os
import shutil
import subprocess
from concurrent.futures import ThreadPoolExecutor
from subprocess import PIPE

from harness import PROGRAM, run_until_killed, stock

ITEMS, ROUNDS, LINES = 20000, 8, 1500


def key_of(edit):
    return f"sku-{edit * 7919 % ITEMS:06}"


def edits(first, end):
    """Each edit's quantity is its own number, so a report shows how many came before it."""
    return [f"set {key_of(edit)} {edit}\n" for edit in range(first, end)]


def report_after(count):
    return "".join(sorted(f"{key_of(edit)} {edit}\n" for edit in range(count - ITEMS, count)))


def moment_of(report):
    count = 1 + max(int(quantity) for quantity in report.split()[1::2])
    assert report == report_after(count), "a report isn't of one moment"
    return count


def stalled_list(store):
    """Returns a `list` whose output doesn't fit in its pipe, and its first line."""
    process = subprocess.Popen([PROGRAM, "list", store], stdout=PIPE, stderr=PIPE, text=True)
    return process, process.stdout.readline()


def new_store(store):
    stock("init", store, "--page-size", "1024")
    stock("run", store, requests="".join(edits(0, ITEMS)))


def read_beside_edits(confirmed):
    assert moment_of(stock("list", "shop")) >= confirmed
    assert int(stock("get", "shop", key_of(confirmed - 1))) >= confirmed - 1
    assert stock("check", "shop").startswith("ok: 20,000 items")
    assert stock("backup", "shop", f"backup-{confirmed}").startswith("ok: 20,000 items")
    assert moment_of(stock("list", f"backup-{confirmed}")) >= confirmed


def edit_beside_readers(first, pool):
    """Runs an editor until it's killed, and returns the readers that were started along the way."""
    requests = edits(first, first + LINES)
    for index, job in enumerate(["split\n", "split\n", "join a\n", "join z\n"]):
        requests.insert(200 * index, job)

    readers = []
    with run_until_killed("shop", requests, batch=10, step=64) as run:
        for _ in range(LINES // 300 - 1):
            run.read_replies(300)
            reply = run.replies[-1]
            if ": ok sku-" in reply:
                readers.append(pool.submit(read_beside_edits, int(reply.split()[-1]) + 1))
    return readers


new_store("shop")
pager, first_line = stalled_list("shop")
with ThreadPoolExecutor(3) as pool:
    readers = []
    for _ in range(ROUNDS):
        readers += edit_beside_readers(moment_of(stock("list", "shop")), pool)
    for reader in readers:
        reader.result()

assert len(readers) > ROUNDS and pager.poll() is None
assert first_line + pager.stdout.read() == report_after(ITEMS) and pager.wait() == 0

# Under a real limit on the size of files, a stalled reader gives way.
new_store("cramped")
pager, first_line = stalled_list("cramped")
limit = os.path.getsize("cramped/0001.pages") + 200 * 1024
stock("run", "cramped", requests="".join(edits(ITEMS, 2 * ITEMS)), max_file_size=limit)
assert moment_of(stock("list", "cramped")) == 2 * ITEMS
assert report_after(ITEMS).startswith(first_line + pager.stdout.read())
assert pager.wait() == 2 and "gave way" in pager.stderr.read()

# A reader finishes even if several commits come during each of its system calls.
slowly = "strace -o /dev/null -e inject=fcntl,openat2,preadv2:delay_enter=10000".split()
if shutil.which("strace") and subprocess.run([*slowly, "true"]).returncode == 0:
    with subprocess.Popen(["yes", "receive masa 1"], stdout=PIPE) as till:
        command = [PROGRAM, "run", "cramped", "--batch", "1"]
        with subprocess.Popen(command, stdin=till.stdout, stdout=subprocess.DEVNULL) as editor:
            try:
                command = [*slowly, PROGRAM, "get", "cramped", key_of(ITEMS)]
                assert int(subprocess.check_output(command, timeout=60)) == ITEMS
            finally:
                editor.kill()
else:
    print("strace can't run here, so a slow reader wasn't tried")
