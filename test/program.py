"""Runs the built program, $PROGRAM, for the scripts in this folder."""
import os
import subprocess


def run(*arguments, lines=()):
    """Returns what the command prints, given these lines as its input. It has to exit with 0."""
    command = [os.environ["PROGRAM"], *arguments]
    text = "".join(line + "\n" for line in lines)
    return subprocess.run(command, input=text.encode(), stdout=subprocess.PIPE, check=True).stdout.decode()
