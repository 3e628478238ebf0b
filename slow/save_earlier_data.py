#!/usr/bin/env python3
"""Writes whichever journals test/earlier_data/ lacks. src/converter/upgrade.tests uses them."""
import pathlib
import tempfile

from earlier import CENTS, DATE, build, serving

DOLLARS = {**CENTS, "currency": ["$"]}
BY_COMMA = {"read": {"reading": "decimal_comma"}}
BY_POINT = {"read": {"reading": "decimal_point"}}
BY_POINT_ROUNDED = {"read": {"reading": "decimal_point", "round": True}}


def misread_amounts(client):
    client.convert("due", ["$1500,000", "001,250", "S/.500", "$10,0000", "7", "TBD"], CENTS)


def far_dates(client):
    client.convert("due", ["20111131", "TBD"], DATE)
    client.convert("done", ["20111131"], DATE)


def weekdays(client):
    texts = ["next Friday", "NEXT  friday", "Monday", "last Monday", "TBD"]
    conversion = client.convert("due", texts, DATE)
    client.answer(conversion, "monday", "blank")
    client.answer(conversion, "next friday", {"set": {"date": "2027-01-15"}})


def rounded(client):
    unchanged = client.convert("unchanged", ["19.9875", "TBD"], CENTS)
    client.answer_record(unchanged, 0, BY_POINT_ROUNDED)

    raised = client.convert("raised", ["0.123456", "TBD"], CENTS)
    client.call(f"{raised}/places", {"places": 4})
    client.answer_record(raised, 0, BY_POINT_ROUNDED)

    lowered = client.convert("lowered", ["1.255", "2.255", "$19.99", "$0.0375", "TBD"], CENTS)
    client.answer(lowered, "N.N", BY_COMMA)
    client.answer(lowered, "$N.N", BY_POINT_ROUNDED)
    client.answer_record(lowered, 0, BY_POINT_ROUNDED)
    client.call(f"{lowered}/places", {"places": 0})


def named_places(client):
    ann, bob = client.new_steward("ann"), client.new_steward("bob")
    conversion = client.convert("due", ["1,250", "1,255", "$0.123456", "TBD"], DOLLARS)
    ann.answer(conversion, "N,N", BY_COMMA)
    bob.answer(conversion, "N,N", BY_POINT)
    client.call(f"{conversion}/places", {"places": 4})
    ann.answer_record(conversion, 2, BY_POINT_ROUNDED)


def rounded_on_the_way(client):
    conversion = client.convert("due", ["0.1234567", "TBD"], DOLLARS)
    client.call(f"{conversion}/places", {"places": 6})
    client.answer_record(conversion, 0, BY_POINT_ROUNDED)
    client.call(f"{conversion}/places", {"places": 4})


def both_marks(client):
    ann = client.new_steward("ann")
    conversion = client.convert("due", ["1.250", "1234.567", "TBD"], DOLLARS)
    ann.answer(conversion, "N.N", BY_COMMA)
    ann.answer(conversion, "N.N", BY_POINT_ROUNDED)
    drafts = client.call(f"{conversion}/records")["items"]
    assert [draft["value"]["amount"] for draft in drafts[:2]] == ["1250.00", "1234.57"], drafts


def every_form(client):
    client.convert("due", [
        "3/4/21", "25/12/2021", "March 4", "20210304", "20111131", "20111031", "Dec 25 1800",
        "3/4/2021 0:00", "44259", "Thu 3/4/2021", "Mon 3/4/2021", "next Friday", "March 2021",
        "2021-03-04 (est)", "0/0/0000", "TBD", " ",
    ], DATE)
    client.convert("cost", [
        "7", "1,250", "001,250", "$1500,000", "1234.567", "$10,0000", "0,5000", "S/.500", "$.50",
        "(5)", "€5", "~1.5k", "5 (est)", "0.125", "1.234,50", "5%", "TBD", " ",
    ], CENTS)
    client.convert("status", [" OPEN", "clsoed", "TBD"], {"type": "choice", "options": ["Open", "Closed"]})


JOURNALS = {
    "misread_amounts": ("ad90a94", misread_amounts),
    "far_dates": ("544f113", far_dates),
    "weekdays": ("1befdd6", weekdays),
    "rounded": ("544f113", rounded),
    "named_places": ("545026f", named_places),
    "rounded_on_the_way": ("544f113", rounded_on_the_way),
    "both_marks": ("ad90a94", both_marks),
    "first_readings": ("ad90a94", every_form),
    "later_readings": ("544f113", every_form),
}

for name, (commit, fill) in JOURNALS.items():
    journal = pathlib.Path("test", "earlier_data", name)
    if journal.exists():
        continue
    with tempfile.TemporaryDirectory() as data:
        with serving(build(commit), data) as client:
            fill(client)

        # The store pads its file with zeros, as room for later changes.
        journal.write_bytes(pathlib.Path(data, "state.1").read_bytes().rstrip(b"\0"))
