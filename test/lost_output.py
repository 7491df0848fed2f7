#!/usr/bin/env python3
# However the output is lost, the built command says so, and exits with 3.
import json
import os
import subprocess

job = {"panel": {"phase_count": 2, "columns": []}, "new": []}


def check(stdout, **options):
    done = subprocess.run(
        [os.environ["PROGRAM"], "-"],
        input=json.dumps(job), text=True, stdout=stdout, stderr=subprocess.PIPE, **options,
    )
    assert done.returncode == 3 and "output was lost" in done.stderr, (options, done)


if os.path.exists("/dev/full"):
    with open("/dev/full", "w") as full_disk:
        check(full_disk)

# The pipe's reader has gone. Python ignores SIGPIPE, and so does its child unless that's restored.
reader, writer = os.pipe()
os.close(reader)
check(writer, restore_signals=False)
check(writer, restore_signals=True)
