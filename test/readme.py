#!/usr/bin/env python3
"""Runs README.md's example, and checks that it prints just the replies that it shows.

PROGRAM is the server, which stands in for the example's own build, and PORT a free port.
"""
import os
import pathlib
import re
import shutil
import subprocess
import sys

if not all(shutil.which(tool) for tool in ("curl", "openssl")):
    pathlib.Path(os.environ["SKIP_FILE"]).write_text("the example needs curl and openssl")
    sys.exit()

readme = (pathlib.Path(__file__).resolve().parent.parent / "README.md").read_text("utf-8")
example = re.search(r"```sh\n(.*?)```", readme, re.DOTALL)[1]
shown = re.findall(r"^#> (.*)", example, re.MULTILINE)
script = example.replace("stet build\n", "").replace("tmp/main", '"$PROGRAM"').replace(":8080", ":$PORT")

run = subprocess.run(
    ["sh", "-c", script + "wait"],
    env={**os.environ, "TMPDIR": os.getcwd()},
    stdout=subprocess.PIPE,
    encoding="utf-8",
    timeout=60,
    check=True,
)

replies = run.stdout.splitlines()
assert shown and len(replies) == len(shown), run.stdout
for reply, line in zip(replies, shown):
    assert re.fullmatch(".*".join(map(re.escape, line.split("…"))), reply), (reply, line)
