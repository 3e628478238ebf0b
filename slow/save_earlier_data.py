#!/usr/bin/env python3
"""Writes whichever journals test/earlier_data/ lacks. src/upgrade.tests starts the server on them."""
import pathlib
import tempfile

from earlier import CENTS, DATE, build, serving


def misread_amounts(client):
    client.convert("due", ["$1500,000", "001,250", "S/.500", "$10,0000", "7", "TBD"], CENTS)


def far_dates(client):
    client.convert("due", ["20111131", "TBD"], DATE)
    client.convert("done", ["20111131"], DATE)


JOURNALS = {
    "misread_amounts": ("ad90a94", misread_amounts),
    "far_dates": ("544f113", far_dates),
}

for name, (commit, fill) in JOURNALS.items():
    journal = pathlib.Path("test", "earlier_data", name)
    if journal.exists():
        continue
    with tempfile.TemporaryDirectory() as data:
        with serving(build(commit), data) as client:
            fill(client)

        # The store pads its file with zeros, as room for later changes.
        journal.write_bytes(pathlib.Path(data, "state.1").read_bytes().rstrip(b"\0"))
