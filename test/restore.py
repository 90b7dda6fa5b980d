#!/usr/bin/env python3
"""Backs up and restores the built server's data with README.md's commands, as they're written."""
import contextlib
import json
import os
import pathlib
import shutil
import subprocess
import urllib.request

README = (pathlib.Path(__file__).resolve().parent.parent / "README.md").read_text()
LOGIN = {"name": "maja", "password": "a long password"}


def follow(heading):
    """Runs the commands in one of README.md's sections, which are indented under its steps."""
    _, found, rest = README.partition(f"\n## {heading}\n")
    assert found, f"README.md has no section called {heading}"
    commands = [line for line in rest.split("\n## ")[0].splitlines() if line.startswith(" " * 7)]
    subprocess.run(["sh", "-c", "\n".join(commands)], check=True)


def call(path, body=None, token=None):
    request = urllib.request.Request(os.environ["URL"] + path)
    if token:
        request.add_header("Authorization", f"Bearer {token}")
    if body:
        request.add_header("Content-Type", "application/json")
        request.data = json.dumps(body).encode()
    with urllib.request.urlopen(request, timeout=30) as reply:
        return json.load(reply)


@contextlib.contextmanager
def server(**settings):
    """Runs the server for the length of a block, and gives it maja's token."""
    settings.update(DATA="data", MANAGER_NAME=LOGIN["name"], MANAGER_PASSWORD=LOGIN["password"])
    program = [os.environ["PROGRAM"]]
    with subprocess.Popen(program, env=os.environ | settings, stdout=subprocess.PIPE) as process:
        try:
            assert process.stdout.readline(), "the server didn't start"
            yield call("/login", LOGIN)["token"]
        finally:
            process.terminate()
    assert process.returncode == 0, "the server didn't stop cleanly"


def enter(token, label):
    return call("/boxes", {"label": label, "cards": 100}, token)["number"]


def sacks(token):
    return [box["label"] for box in call("/boxes", token=token)["items"]]


def take_backup():
    with server() as token:
        enter(token, "first")
    follow("Backing up")
    with server() as token:
        enter(token, "second")


def copy_while_running():
    with server() as token:
        enter(token, "first")
        shutil.copytree("data", "backups/running")
        enter(token, "second")


def lose_data_folder():
    take_backup()
    shutil.rmtree("data")


for history in [take_backup, copy_while_running, lose_data_folder]:
    os.mkdir(history.__name__)
    os.chdir(history.__name__)
    history()
    follow("Restoring a backup")
    with server(DATA_THERE="1") as token:
        assert sacks(token) == ["first"]
        assert enter(token, "next") == 2
    with server() as token:
        assert sacks(token) == ["first", "next"]
    os.chdir("..")
