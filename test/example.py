#!/usr/bin/env python3
"""Runs README.md's example on the built server, as it's written, and checks what it says happens."""
import json
import os
import pathlib
import subprocess

README = (pathlib.Path(__file__).resolve().parent.parent / "README.md").read_text()
SECTIONS = ["Sorting a sack", "A mailing day", "Putting a mistaken entry right"]


def commands_in(heading):
    _, found, rest = README.partition(f"\n## {heading}\n")
    assert found, f"README.md has no section called {heading}"
    return [line for line in rest.split("\n## ")[0].splitlines() if line.startswith(" " * 4)]


def run_example():
    """Returns the replies. Only the server's address is changed, to use the test's free port."""
    script = "\n".join(line for heading in SECTIONS for line in commands_in(heading))
    script = script.replace("http://127.0.0.1:8080", os.environ["URL"])
    settings = os.environ | {"MANAGER_NAME": "maja", "MANAGER_PASSWORD": "a long password"}
    with subprocess.Popen([os.environ["PROGRAM"]], env=settings, stdout=subprocess.PIPE) as server:
        try:
            assert server.stdout.readline(), "the server didn't start"
            printed = subprocess.check_output(["sh", "-e", "-c", script], timeout=60)
        finally:
            server.terminate()
    return [json.loads(line) for line in printed.splitlines()]


replies = run_example()


def having(field):
    return [reply for reply in replies if field in reply]


assert having("error") == []
assert having("pile") == [{"pile": 3}]
assert [[pile["destinations"] for pile in scheme["piles"]] for scheme in having("piles")] == [
    [["DARC"], ["ARI"], ["REF", "HRS"]],
    [["REF"], ["HRS"], []],
]

moves = [move for report in having("moves") for move in report["moves"]]
assert [(move["to"], move["number"], move["cards"]) for move in moves] == [
    ("bundle", 1, 667),
    ("bundle", 2, 33),
    ("bundle", 3, 240),
    ("box", 2, 58),
    ("bundle", 4, 33),
    ("bundle", 5, 25),
]

assert [len(page["items"]) for page in having("items")] == [1, 0, 1, 4, 1, 1]
assert [shipment["grams"] for shipment in having("bundles")] == [2097, 2097]

FIGURES = ["received", "missing", "in_boxes", "in_open_bundles", "in_closed_bundles", "mailed"]
assert [[balance[figure] for figure in FIGURES] for balance in having("received")] == [
    [1000, 2, 0, 331, 667, 0],
    [1000, 3, 0, 298, 0, 699],
    [1500, 3, 500, 330, 667, 0],
]
