#!/usr/bin/env python3
"""Runs README.md's example as it's shown, and checks the replies that its comments give."""
import glob
import json
import os
import re
import signal
import subprocess
from contextlib import suppress
from pathlib import Path

readme = (Path(__file__).resolve().parent.parent / "README.md").read_text(encoding="utf-8")
example = "".join(re.findall(r"^```sh\n(.*?)^```$", readme, re.MULTILINE | re.DOTALL))

os.mkdir("tmp")
os.symlink(os.environ["PROGRAM"], "tmp/main")
shell = subprocess.Popen(
    ["sh", "-ec", example + "wait"],
    env={**os.environ, "TMPDIR": os.getcwd()},
    stdout=subprocess.PIPE,
    text=True,
    umask=0o022,
    start_new_session=True,
)
try:
    printed, _ = shell.communicate(timeout=120)
finally:
    with suppress(ProcessLookupError):  # An example that fails leaves its server running.
        os.killpg(shell.pid, signal.SIGKILL)

assert shell.returncode == 0, printed
replies = [json.loads(line) for line in printed.splitlines()]
assert not any("error" in reply for reply in replies), printed

promised = [json.loads(comment) for comment in re.findall(r"# (\{.*\})$", example, re.MULTILINE)]
assert promised and [reply for reply in replies if "done" in reply] == promised, printed

to_sign, certificate = [reply["items"] for reply in replies if "items" in reply]
for lines in [to_sign, certificate]:
    assert [line["title"] for line in lines] == ["Acme", "Birch"], lines

[tokens] = glob.glob("*/tokens")
assert os.stat(tokens).st_mode & 0o077 == 0, "other users can read the tokens"
