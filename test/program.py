"""Runs the built program, which the environment names as PROGRAM."""
import os
import subprocess


def run_with_messages(*arguments, given="", exit_code=0):
    """Checks the exit code. Returns the lines of standard output, and all of standard error."""
    done = subprocess.run(
        [os.environ["PROGRAM"], *arguments], input=given, capture_output=True, encoding="utf-8"
    )
    assert done.returncode == exit_code, (arguments, done.returncode, done.stderr)
    return done.stdout.splitlines(), done.stderr


def run(*arguments, given="", exit_code=0):
    """The same, but returns just the lines."""
    return run_with_messages(*arguments, given=given, exit_code=exit_code)[0]
