#!/usr/bin/env python3
"""Times a school's load: `slow/load.py PROGRAM [--count N] [--pipes] [--rfc3339] [--memory]`.

For each phase, it prints the time that the commands took. It ends with a digest of the due lists,
which is the same for any two programs that gave the same answers.
"""
import argparse
import hashlib
import os
import random
import subprocess
import tempfile
import time

START = 1_799_400_600
MINUTE, DAY = 60, 86_400
SPANS = [DAY, 30 * DAY, 30 * DAY, 365 * DAY, 3 * 365 * DAY]

parser = argparse.ArgumentParser()
parser.add_argument("program")
parser.add_argument("--count", type=int, default=5_000_000, help="how many reminders to load")
parser.add_argument("--pipes", action="store_true", help="use pipes for the streams, not files")
parser.add_argument("--rfc3339", action="store_true", help="schedule by dates, not by seconds")
parser.add_argument("--memory", action="store_true", help="measure peak memory, with GNU time")
options = parser.parse_args()

rng = random.Random(1)
folder = tempfile.TemporaryDirectory()
digest = hashlib.sha256()
seconds, peak_kb = {}, {}


def run_with_pipes(command, lines):
    began = time.perf_counter()
    with subprocess.Popen(command, stdin=subprocess.PIPE, stdout=subprocess.PIPE) as process:
        process.stdin.write(lines)
        process.stdin.close()
        output = process.stdout.read()
    assert process.returncode == 0
    return output, time.perf_counter() - began


def run_with_files(command, lines):
    with open(os.memfd_create("in"), "wb") as source, open(os.memfd_create("out"), "rb") as sink:
        source.write(lines)
        source.flush()
        with open(f"/dev/fd/{source.fileno()}", "rb") as reader:
            streams = [(os.POSIX_SPAWN_DUP2, f.fileno(), n) for n, f in enumerate([reader, sink])]
            began = time.perf_counter()
            _, status = os.waitpid(os.posix_spawnp(command[0], command, {}, file_actions=streams), 0)
            took = time.perf_counter() - began
        assert status == 0
        sink.seek(0)
        return sink.read(), took


def wheel(phase, *arguments, lines=()):
    command = [options.program, f"{folder.name}/store", *map(str, arguments)]
    if options.memory:
        command = ["time", "-f", "%M", "-o", f"{folder.name}/peak", *command]
    run = run_with_pipes if options.pipes else run_with_files
    output, took = run(command, "".join(lines).encode())
    seconds[phase] = seconds.get(phase, 0) + took
    if options.memory:
        with open(f"{folder.name}/peak") as peak:
            peak_kb[phase] = max(peak_kb.get(phase, 0), int(peak.read()))
    return output.decode()


def schedule_line(id, clock):
    due = clock + rng.randrange(MINUTE, rng.choice(SPANS))
    if options.rfc3339:
        due = time.strftime("%Y-%m-%dT%H:%M:%SZ", time.gmtime(due))
    return f"schedule {id} {due}\n"


def review(phase, clock, *limit):
    listed = wheel(f"{phase}: due", "due", *limit)
    digest.update(listed.encode())
    lines = (f"ack {line}\n{schedule_line(line.split()[0], clock)}" for line in listed.splitlines())
    wheel(f"{phase}: batch", "batch", lines=lines)


ids = [rng.getrandbits(64) for _ in range(options.count)]
clock = START
wheel("load", "init", clock)
wheel("load", "batch", lines=(schedule_line(id, clock) for id in ids))

for clock in range(START + MINUTE, START + DAY + 1, MINUTE):
    wheel("each minute: advance", "advance", clock)
    review("each minute", clock)

moved = rng.sample(ids, options.count // 50)
wheel("reschedule", "batch", lines=(schedule_line(id, clock) for id in moved))

clock += 30 * DAY
wheel("outage: advance", "advance", clock)
for _ in range(20):
    review("first lists", clock, "--limit", options.count // 500)
review("the rest", clock)

census = wheel("check", "check")
assert census.startswith(f"reminders: {options.count}, each with one live entry\n")

for phase, took in seconds.items():
    print(f"{phase:22}{took:8.3f} s", f"{peak_kb[phase] / 1000:7.1f} MB" if options.memory else "")
print(f"{'in all':22}{sum(seconds.values()):8.3f} s")
print(f"{census}file: {os.path.getsize(f'{folder.name}/store/pages') // 10**6} MB")
print("digest:", digest.hexdigest()[:16])
