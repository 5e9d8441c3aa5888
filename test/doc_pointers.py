#!/usr/bin/env python3
"""Checks that each page of Stet's that the notes or the code point to can be opened."""
import os
import re
import shutil
import subprocess
from pathlib import Path

if not shutil.which("stet"):
    Path(os.environ["SKIP_FILE"]).write_text("stet isn't on the PATH")
    raise SystemExit

project = Path(__file__).resolve().parent.parent
patterns = ["*.md", "*.stet", "share/*", "src/*", "site/src/*"]
text = "\n".join(file.read_text() for pattern in patterns for file in project.glob(pattern))
pointers = sorted(set(re.findall(r"stet doc ([\w./ -]+)", text)))
assert pointers

missing = [
    pointer
    for pointer in pointers
    if subprocess.run(["stet", "doc", *pointer.split()], capture_output=True).returncode != 0
]
assert not missing, missing
