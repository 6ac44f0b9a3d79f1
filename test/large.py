#!/usr/bin/env python3
"""Runs two million reminders through the built program, killing it during pours and batches."""
import os
import random
import subprocess
import time

WHEEL = [os.environ["PROGRAM"], "store"]
COUNT = 2_000_000
START = 1_799_400_600
DAY = 86_400
SPANS = [3600, DAY, 30 * DAY, 365 * DAY, 1000 * DAY]
rng = random.Random(1)


def wheel(*arguments, lines="", seconds=None):
    """Returns the command's output. If it's still running after `seconds`, it gets SIGKILL."""
    command = WHEEL + [str(argument) for argument in arguments]
    try:
        return subprocess.run(
            command, input=lines, text=True, stdout=subprocess.PIPE, check=True, timeout=seconds
        ).stdout
    except subprocess.TimeoutExpired:
        print("killed", *arguments)


def random_times(ids):
    return {id: START + rng.randrange(rng.choice(SPANS)) for id in ids}


def schedule_lines(times):
    return "".join(f"schedule {id} {due}\n" for id, due in times.items())


def due_list(times, clock):
    reviews = sorted((due, id) for id, due in times.items() if due <= clock)
    return "".join(
        f"{id} {time.strftime('%Y-%m-%dT%H:%M:%SZ', time.gmtime(due))}\n" for due, id in reviews
    )


def expect_reminders(count):
    assert wheel("check").startswith(f"reminders: {count}, each with one live entry\n")


times = random_times(rng.getrandbits(64) for _ in range(COUNT))
wheel("init", START)
wheel("batch", lines=schedule_lines(times))

# Reschedule in the middle of a catch-up, and kill both.
moves = random_times(rng.sample(list(times), COUNT // 10))
move_lines = schedule_lines(moves)
clock = START + 400 * DAY
for seconds in [0.005, 0.01, 0.02, 0.03, 0.05, 0.1, 0.2, 0.3]:
    wheel("advance", clock, seconds=seconds)
    wheel("batch", lines=move_lines, seconds=seconds)
expect_reminders(COUNT)

wheel("batch", lines=move_lines)
times.update(moves)
expected = due_list(times, clock)
assert wheel("due") == expected

# A listing that nobody has finished reading doesn't keep its reader from acknowledging.
with subprocess.Popen(WHEEL + ["due"], stdout=subprocess.PIPE, text=True) as listing:
    first = [listing.stdout.readline() for _ in range(50_000)]
    assert wheel("batch", lines="".join(f"ack {line}" for line in first), seconds=120) == ""
    rest = listing.stdout.read()
assert listing.returncode == 0 and "".join(first) + rest == expected
assert wheel("due") == rest
expect_reminders(COUNT - len(first))
