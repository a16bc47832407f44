"""Starts the built program, $PROGRAM, for the scripts in this folder."""
import os
import pathlib
import subprocess

PROGRAM = os.environ["PROGRAM"]

# Set SEED to have the scripts that draw random cases draw others.
SEED = int(os.environ.get("SEED", 1))


def run(*arguments):
    return subprocess.run([PROGRAM, *arguments], capture_output=True, text=True)


def check(settings, *arguments, quote="'"):
    """Runs `check` on a file that has these settings."""
    lines = [f"{name}={quote}{value}{quote}\n" for name, value in settings.items()]
    pathlib.Path("filled.env").write_text("".join(lines), "utf-8")
    return run("check", "filled.env", *arguments)


def entries(folder):
    """Returns what `list` says of each setting, by its name."""
    return {entry.split("\n")[0]: entry for entry in run("list", folder).stdout.split("\n\n")}
