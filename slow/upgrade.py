#!/usr/bin/env python3
"""Upgrades a large conversion from a real earlier build, while its last answer is being applied."""
import subprocess
import tempfile

from earlier import DATE, build, serving

subprocess.run(["stet", "build"], check=True)
with tempfile.TemporaryDirectory() as data:
    with serving(build("1befdd6"), data) as client:
        conversion = client.convert("due", ["next Friday"] * 50_000 + ["Monday", "TBD"], DATE)
        client.answer(conversion, "monday", "blank")
        client.answer(conversion, "next friday", {"set": {"date": "2027-01-15"}})

    with serving("tmp/main", data) as client:
        assert client.call(conversion)["is_working"]
        client.add("due", ["next Friday", "Monday", "next Tuesday"])
        shown = client.when_idle(conversion)
        assert (shown["stage"], shown["open"], shown["answered"]) == ("open", 2, 50_003), shown

        found, cursor = {}, ""
        while cursor is not None:
            page = client.call(f"{conversion}/records?limit=500&from={cursor}")
            for draft in page["items"]:
                key = (draft["original"], draft["status"], draft.get("value", {}).get("date"))
                found[key] = found.get(key, 0) + 1
            cursor = page.get("next")

        assert found == {
            ("next Friday", "answered", "2027-01-15"): 50_001,
            ("Monday", "answered", None): 2,
            ("TBD", "open", None): 1,
            ("next Tuesday", "open", None): 1,
        }, found

print("The answers outlasted the upgrade.")
