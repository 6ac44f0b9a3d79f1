#!/usr/bin/env python3
"""Runs two million reminders through the built program, killing it during pours and batches."""
import random
import shutil
import subprocess
import time

from commands import PAGES, checked_count, command_line, kill_while_writing, wheel

COUNT = 2_000_000
START = 1_799_400_600
DAY = 86_400
SPANS = [3600, DAY, 30 * DAY, 365 * DAY, 1000 * DAY]
rng = random.Random(1)


def longer_and_longer():
    return (0.001 * (1.5**step - 1) for step in range(30))


def until_kills_land(attempt):
    """On a busy machine the kills can come too late, so this starts again from a copy."""
    shutil.copyfile(PAGES, "backup")
    for _ in range(10):
        if attempt() >= 2:
            return
        shutil.copyfile("backup", PAGES)
    raise AssertionError(f"too few kills landed in {attempt.__name__}")


def random_times(ids):
    return {id: START + rng.randrange(rng.choice(SPANS)) for id in ids}


def schedule_lines(times):
    return (f"schedule {id} {due}\n" for id, due in times.items())


def format_time(seconds):
    return time.strftime("%Y-%m-%dT%H:%M:%SZ", time.gmtime(seconds))


def due_list(times, clock):
    reviews = sorted((due, id) for id, due in times.items() if due <= clock)
    return "".join(f"{id} {format_time(due)}\n" for due, id in reviews)


def expect_time(id, due):
    if due is None:
        wheel("show", id, exit_code=1)
    else:
        assert wheel("show", id) == f"{id} {format_time(due)}\n"


times = random_times(rng.getrandbits(64) for _ in range(COUNT))
wheel("init", START)
wheel("batch", lines=schedule_lines(times))

clock = START + 400 * DAY


def kill_catch_up():
    """Returns how many kills came between two commits of the pour, which it leaves unfinished."""
    landed = 0
    for seconds in longer_and_longer():
        if landed == 2 or not kill_while_writing(seconds, "advance", clock):
            break
        assert checked_count() == COUNT
        status = dict(line.split(": ") for line in wheel("status").splitlines())
        landed += status["clock"] == format_time(clock) != status["hand"]
    return landed


until_kills_land(kill_catch_up)

# In the middle of that pour, a batch moves some reminders, acknowledges some and cancels some.
chosen = rng.sample(list(times), COUNT // 5)
moves = random_times(chosen[::2])
changed = dict(times)
with open("batch", "w") as batch:
    for id in chosen:
        if times[id] <= clock and rng.random() < 0.5:
            batch.write(f"ack {id} {changed.pop(id)}\n")
        if id in moves:
            batch.write(f"schedule {id} {moves[id]}\n")
            changed[id] = moves[id]
        elif changed.pop(id, None):
            batch.write(f"cancel {id}\n")


def kill_batch():
    """Runs the batch until it has taken effect, and returns how many kills came before that."""
    for landed, seconds in enumerate(longer_and_longer()):
        was_killed = kill_while_writing(seconds, "batch", input_path="batch")
        expected = {COUNT: times, len(changed): changed}[checked_count()]
        for id in chosen[::5001]:
            expect_time(id, expected.get(id))
        if expected is changed:
            return landed
        assert was_killed
    raise AssertionError("the batch never finished")


until_kills_land(kill_batch)
expected = due_list(changed, clock)
assert wheel("due") == expected

# A listing that nobody has finished reading doesn't keep its reader from acknowledging.
with subprocess.Popen(command_line("due"), stdout=subprocess.PIPE, text=True) as listing:
    first = [listing.stdout.readline() for _ in range(50_000)]
    assert wheel("batch", lines=(f"ack {line}" for line in first)) == ""
    rest = listing.stdout.read()
assert listing.returncode == 0 and "".join(first) + rest == expected
assert wheel("due") == rest
assert checked_count() == len(changed) - len(first)
