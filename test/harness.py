"""What the Python scripts share for running the built program."""
import os
import resource
import subprocess
from contextlib import contextmanager
from subprocess import PIPE

PROGRAM = os.environ["PROGRAM"]


def stock(*arguments, requests="", exit_code=0, max_file_size=None):
    """Runs one command, checks its exit code, and returns what it printed."""

    def limit_files():
        resource.setrlimit(resource.RLIMIT_FSIZE, (max_file_size, max_file_size))

    run = subprocess.run(
        [PROGRAM, *arguments],
        input=requests,
        stdout=PIPE,
        text=True,
        preexec_fn=None if max_file_size is None else limit_files,
    )
    assert run.returncode == exit_code, f"{arguments} exited with {run.returncode}"
    return run.stdout


class Run:
    def __init__(self, process):
        self.process = process
        self.replies = []

    def read_replies(self, count):
        self.replies += [self.process.stdout.readline() for _ in range(count)]

    def last_confirmed_line(self):
        return max((int(r.split(":")[0]) for r in self.replies if ": ok sku-" in r), default=0)


@contextmanager
def run_until_killed(store, requests, batch, step):
    """Starts a run of these lines. When the block ends, kills it and reads its other replies."""
    with open("requests", "w+") as file:
        file.writelines(requests)
        file.seek(0)
        command = [PROGRAM, "run", store, "--batch", str(batch), "--step", str(step)]
        with subprocess.Popen(command, stdin=file, stdout=PIPE, text=True) as process:
            run = Run(process)
            try:
                yield run
            finally:
                process.kill()
            run.replies += process.stdout.readlines()
