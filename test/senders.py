#!/usr/bin/env python3
"""Has several senders share the built program's reviews, behind three million that are held."""
import resource
from concurrent.futures import ThreadPoolExecutor

from commands import checked_count, kill_while_writing, wheel

HELD, FREE = 3_000_000, 200_000
CLOCK = 1_799_400_600
UNTIL = CLOCK + 300


def id_of(line):
    return int(line.partition(" ")[0])


def expect_ids(listing, ids, ending):
    lines = listing.splitlines()
    assert [id_of(line) for line in lines] == list(ids)
    assert all(line.endswith(ending) for line in lines)


def cpu_seconds_of_commands():
    return sum(resource.getrusage(resource.RUSAGE_CHILDREN)[:2])


def send_all(_sender):
    """One review in a hundred can't be sent, and is left held."""
    handed = []
    while lines := wheel("take", UNTIL, "--limit", 1000).splitlines():
        handed += lines
        sent = (line.rpartition(" ")[0] for line in lines if id_of(line) % 100)
        wheel("batch", lines=(f"next {review} {CLOCK + 86_400}\n" for review in sent))
    return handed


def expect_quick_picks(ids, ending):
    began = cpu_seconds_of_commands()
    expect_ids("".join(wheel("pick", id, UNTIL + 600) for id in ids), ids, ending)
    per_pick = (cpu_seconds_of_commands() - began) / len(ids)
    assert per_pick < 0.015, f"a pick took {per_pick:.3f} s"


def load():
    """The reviews are due in the order of their ids."""
    wheel("init", CLOCK)
    ids = range(HELD + FREE)
    wheel("batch", lines=(f"schedule {id} {CLOCK - 86_400 + id // 50}\n" for id in ids))


def hold_the_oldest():
    """A take that's killed as it writes has held all or none."""
    kill_while_writing(0.05, "take", UNTIL, "--limit", HELD)
    if not wheel("taken", "--limit", 1):
        expect_ids(wheel("take", UNTIL, "--limit", HELD), range(HELD), "Z 1")
    expect_ids(wheel("taken"), range(HELD), "Z 1 2027-01-08T09:35:00Z")


def share_the_rest():
    """Four senders at once are handed each free review just once, and quickly."""
    began = cpu_seconds_of_commands()
    with ThreadPoolExecutor(4) as senders:
        handed = [line for lines in senders.map(send_all, range(4)) for line in lines]
    per_thousand = (cpu_seconds_of_commands() - began) / (FREE / 1000)
    expect_ids("\n".join(sorted(handed, key=id_of)), range(HELD, HELD + FREE), "Z 1")
    assert per_thousand < 0.03, f"taking and finishing 1,000 reviews took {per_thousand:.3f} s"


def take_again():
    """A review that wasn't sent comes back when its hold ends, and when it's given back."""
    still_due = [*range(HELD), *range(HELD, HELD + FREE, 100)]
    wheel("advance", UNTIL - 1)
    assert wheel("take", UNTIL + 300) == ""
    wheel("advance", UNTIL)
    again = wheel("take", UNTIL + 300)
    expect_ids(again, still_due, "Z 2")

    wheel("batch", lines=(f"hold {line} {UNTIL}\n" for line in reversed(again.splitlines()[::7])))
    expect_ids(wheel("take", UNTIL + 300), still_due[::7], "Z 3")
    expect_ids(wheel("due"), still_due, "Z")
    assert checked_count() == HELD + FREE


def pick_among_millions():
    """A pick is quick among three million taken reviews, and among as many untaken ones."""
    picked = range(0, HELD, 7 * 4000)[::-1]
    wheel("advance", UNTIL + 300)
    expect_quick_picks(picked, "Z 4")
    wheel("batch", lines=(f"schedule {id} {CLOCK}\n" for id in range(HELD)))
    expect_quick_picks(picked, "Z 1")
    assert checked_count() == HELD + FREE


def main():
    """Each scene goes on with the store that the one before it left."""
    load()
    hold_the_oldest()
    share_the_rest()
    take_again()
    pick_among_millions()


main()
