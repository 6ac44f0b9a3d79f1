"""Runs the built program for the scripts in this folder, on a store in the working folder."""
import os
import re
import signal
import subprocess
import time

FOLDER = "store"
PAGES = f"{FOLDER}/pages"


def command_line(*arguments):
    return [os.environ["PROGRAM"], FOLDER, *map(str, arguments)]


def wheel(*arguments, lines=(), exit_code=0):
    """Runs a command with those lines as its input, and returns what it printed."""
    outcome = subprocess.run(
        command_line(*arguments), input="".join(lines), text=True, capture_output=True, timeout=120
    )
    assert outcome.returncode == exit_code, (arguments, outcome.returncode, outcome.stderr[:500])
    return outcome.stdout


def kill_while_writing(seconds, *arguments, input_path=os.devnull):
    """Sends SIGKILL that long after the command's first write. Returns False if it ended first."""
    os.utime(PAGES, (0, 0))
    with open(input_path) as lines, subprocess.Popen(
        command_line(*arguments), stdin=lines, stdout=subprocess.DEVNULL
    ) as process:
        while os.path.getmtime(PAGES) == 0 and process.poll() is None:
            pass
        time.sleep(seconds)
        process.kill()
    assert process.returncode in (0, -signal.SIGKILL)
    return process.returncode != 0


def checked_count():
    """Checks the store, and returns how many reminders it has."""
    return int(re.match(r"reminders: (\d+), each with one live entry\n", wheel("check"))[1])
