#!/usr/bin/env python3
"""Frees a place in a folder that an earlier relay filled with 100,000 people.

    slow/full_folder.py OLD NEW

OLD is a build from before REMOVE, such as commit 7bcfbb8's, so the gate doesn't run this.
"""
import sys
import tempfile

sys.path.append(f"{sys.path[0]}/../test")
from harness import NAMED, listening

OLD, NEW = sys.argv[1:]
PEOPLE = 100_000

with tempfile.TemporaryDirectory() as folder:
    with listening(OLD, folder) as relay:
        relay.set_up_rescue()
        relay.enroll(PEOPLE - len(NAMED))

    with listening(NEW, folder) as relay:
        desk = relay.desk()
        desk.expect("ENROLL zed +15559009", "ERR full")
        desk.expect("REMOVE bo", "OK 1")
        assert len(desk.run("ENROLL zed +15559009")) == 32
        desk.expect("ENROLL di +15559008", "ERR full")
