#!/usr/bin/env python3
"""Runs two million reminders through the built program, killing it during pours and batches."""
import random
import shutil
import subprocess
import time

from commands import PAGES, checked_count, command_line, kill_while_writing, wheel

COUNT = 2_000_000
START = 1_799_400_600
DAY = 86_400
SPANS = [3600, DAY, 30 * DAY, 365 * DAY, 1000 * DAY]


def longer_and_longer():
    return (0.001 * (1.5**step - 1) for step in range(30))


def until_kills_land(attempt, *arguments):
    """On a busy machine the kills can come too late, so this starts again from a copy."""
    shutil.copyfile(PAGES, "backup")
    for _ in range(10):
        if attempt(*arguments) >= 2:
            return
        shutil.copyfile("backup", PAGES)
    raise AssertionError(f"too few kills landed in {attempt.__name__}")


def random_times(rng, ids):
    return {id: START + rng.randrange(rng.choice(SPANS)) for id in ids}


def format_time(seconds):
    return time.strftime("%Y-%m-%dT%H:%M:%SZ", time.gmtime(seconds))


def due_list(times, clock):
    reviews = sorted((due, id) for id, due in times.items() if due <= clock)
    return "".join(f"{id} {format_time(due)}\n" for due, id in reviews)


def expect_time(id, due):
    if due is None:
        wheel("show", id, exit_code=1)
    else:
        assert wheel("show", id) == f"{id} {format_time(due)}\n"


def load(rng):
    """Creates the store, and returns each reminder's time."""
    times = random_times(rng, (rng.getrandbits(64) for _ in range(COUNT)))
    wheel("init", START)
    wheel("batch", lines=(f"schedule {id} {due}\n" for id, due in times.items()))
    return times


def kill_catch_up(clock):
    """Returns how many kills came between two commits of the pour, which it leaves unfinished."""
    landed = 0
    for seconds in longer_and_longer():
        if landed == 2 or not kill_while_writing(seconds, "advance", clock):
            break
        assert checked_count() == COUNT
        status = dict(line.split(": ") for line in wheel("status").splitlines())
        landed += status["clock"] == format_time(clock) != status["hand"]
    return landed


def write_mixed_batch(path, rng, chosen, times, clock):
    """It moves some reminders, acknowledges some and cancels some. Returns the times it leaves."""
    moves = random_times(rng, chosen[::2])
    changed = dict(times)
    with open(path, "w") as batch:
        for id in chosen:
            if times[id] <= clock and rng.random() < 0.5:
                batch.write(f"ack {id} {changed.pop(id)}\n")
            if id in moves:
                batch.write(f"schedule {id} {moves[id]}\n")
                changed[id] = moves[id]
            elif changed.pop(id, None):
                batch.write(f"cancel {id}\n")
    return changed


def kill_batch(path, times, changed, watched_ids):
    """Runs the batch until it has taken effect, and returns how many kills came before that."""
    for landed, seconds in enumerate(longer_and_longer()):
        was_killed = kill_while_writing(seconds, "batch", input_path=path)
        expected = {COUNT: times, len(changed): changed}[checked_count()]
        for id in watched_ids:
            expect_time(id, expected.get(id))
        if expected is changed:
            return landed
        assert was_killed
    raise AssertionError("the batch never finished")


def acknowledge_while_listing(times, clock):
    """A listing that nobody has finished reading doesn't keep its reader from acknowledging."""
    expected = due_list(times, clock)
    assert wheel("due") == expected
    with subprocess.Popen(command_line("due"), stdout=subprocess.PIPE, text=True) as listing:
        first = [listing.stdout.readline() for _ in range(50_000)]
        assert wheel("batch", lines=(f"ack {line}" for line in first)) == ""
        rest = listing.stdout.read()
    assert listing.returncode == 0 and "".join(first) + rest == expected
    assert wheel("due") == rest
    assert checked_count() == len(times) - len(first)


def main():
    rng, clock = random.Random(1), START + 400 * DAY
    times = load(rng)
    until_kills_land(kill_catch_up, clock)

    # The batch runs in the middle of that pour.
    chosen = rng.sample(list(times), COUNT // 5)
    changed = write_mixed_batch("batch", rng, chosen, times, clock)
    until_kills_land(kill_batch, "batch", times, changed, chosen[::5001])
    acknowledge_while_listing(changed, clock)


main()
