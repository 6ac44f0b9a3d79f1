#!/usr/bin/env python3
"""Measures what the built program writes to pour millions of reminders that share a minute."""
import os
import shutil

from commands import FOLDER, PAGES, checked_count, wheel

MINUTE = 1_799_398_800


def bytes_written():
    """This includes the commands that have ended."""
    with open("/proc/self/io") as counts:
        return int(dict(line.split(": ") for line in counts)["wchar"])


def pour(*options):
    """Returns what each command wrote."""
    sizes, answer = [], None
    while answer != "caught up\n":
        before = bytes_written()
        answer = wheel("advance", MINUTE, *options)
        sizes.append(bytes_written() - before)
    return sizes


def measure(count, all_options):
    shutil.rmtree(FOLDER, ignore_errors=True)
    wheel("init", MINUTE - 3600)
    wheel("batch", lines=(f"schedule {id} {MINUTE}\n" for id in range(1, count + 1)))
    os.rename(PAGES, "unpoured")
    expected = "".join(f"{id} 2027-01-08T09:00:00Z\n" for id in range(1, count + 1))

    totals = []
    for options in all_options:
        shutil.copyfile("unpoured", PAGES)
        sizes = pour(*options)
        assert sum(sizes) < 2 * 10**9, (count, options, sum(sizes))
        assert not options or max(sizes) < 2 * 10**6, (count, options, max(sizes))
        assert wheel("due") == expected
        assert checked_count() == count
        totals.append(sum(sizes))
    return totals


def expect_proportion(counts, all_options):
    totals = [measure(count, all_options) for count in counts]
    for fewer, more in zip(totals, totals[1:]):
        assert all(b <= 2.5 * a for a, b in zip(fewer, more)), (counts, all_options, totals)


expect_proportion([3_000_000, 6_000_000], [[], ["--steps", 100]])
expect_proportion([12_500 << n for n in range(8)], [[], ["--steps", 100], ["--steps", 10]])
