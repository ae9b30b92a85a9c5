#!/usr/bin/env python3
# Brings the largest logs into the built server: a row for every second of a day, and files of
# 10 MB that are made to be slow to read. It also changes a whole day's sails.
import os, pathlib, time

from client import COLUMNS, Server, call, log_line, refusal, upload

DAY, MAX_BYTES, A_FEW_SECONDS = "2026-06-01", 10_000_000, 5


def lines_until(seconds):
    return b"".join(log_line(DAY, second) for second in range(seconds))


def filled(start, repeated):
    return (start + repeated * (MAX_BYTES // len(repeated) + 1))[:MAX_BYTES]


def timed(label, work, limit=A_FEW_SECONDS):
    began = time.monotonic()
    result = work()
    took = time.monotonic() - began
    print(f"{label} took {took:.2f} s.")
    assert took < limit
    return result


def save(file, starts=(0,)):
    steps = [{"from": minute, "sails_id": jib} for minute in starts]
    return upload("logs/save", file, outing_id=outing_id, day=DAY, steps=steps)


def take_back():
    for listed in call("logs/list", outing_id=outing_id):
        call("logs/take_back", seen=listed["log"])


with Server() as server:
    jib = call("sails/add", name="Main + jib")
    outing_id = call("outings/start", details={"title": "All day", "date": DAY, "notes": ""})

    whole_day = COLUMNS + lines_until(86_400)
    assert timed("Saving a whole day", lambda: save(whole_day)) == 1_440
    report = timed("Its outing", lambda: call("outings/report", id=outing_id))
    assert [it["minute"] for it in report["entries"]] == list(reversed(range(1_440)))
    pool = {"band": "moderate", "sails_id": jib, "round_angle": 45}
    point = timed("Its point", lambda: call("diagram/point_report", **pool))["point"]
    assert point["reading_count"] == 1_440

    genoa = call("sails/add", name="Main + genoa")
    change = {"outing_id": outing_id, "stretch": {"first": 0, "last": 1_439}, "sails_id": genoa}
    preview = timed("Counting its stretch", lambda: call("stretches/preview", **change))
    assert preview == {"own_count": 1_440, "others_count": 0}
    assert timed("Changing its sails", lambda: call("stretches/set_sails", **change)) == 1_440

    server.kill()
    data = pathlib.Path(os.environ.get("DATA", "data"))
    saved = [it.read_bytes() for it in data.rglob("*") if it.is_file()]
    assert saved and not any(log_line(DAY, 50_000) in it for it in saved), "The file was kept."
    server.start()
    assert save(whole_day) == 0
    entries = call("outings/report", id=outing_id)["entries"]
    assert [it["sails"]["id"] for it in entries] == [genoa] * 1_440
    timed("Taking it back", take_back)
    assert call("logs/minutes_in", day=DAY) == []
    assert timed("A step for every minute", lambda: save(whole_day, range(1_440))) == 1_440

    one_minute = lines_until(60)
    padded_columns = COLUMNS.rstrip() + b"," * 16_000 + b"\n"
    for label, file in {
        "One minute over and over": filled(COLUMNS, one_minute),
        "Tiny rows": filled(COLUMNS + one_minute, b"x\n"),
        "A row of commas": filled(COLUMNS + one_minute, b","),
        "A quote that's never closed": filled(COLUMNS + b'"\n', one_minute),
        "A quote on every line": filled(COLUMNS + one_minute, b'x,"x\n'),
        "Blank lines": filled(COLUMNS + one_minute, b"\r"),
        "A line of quotes": filled(COLUMNS + one_minute + b"x", b'"'),
        "Its names over and over": padded_columns + one_minute + COLUMNS * 500_000,
        "One long number": filled(COLUMNS + one_minute + log_line(DAY, 0).rstrip(), b"5"),
        "Bytes that aren't text": filled(COLUMNS + one_minute, b"\xff"),
    }.items():
        take_back()
        assert timed(label, lambda: save(file), limit=15) == 1, label

    assert refusal(lambda: save(filled(b"", b","))).startswith("The file's first line is missing time")
    assert refusal(lambda: save(filled(COLUMNS, one_minute) + b"\n")) == "That file is too large."
    assert "same minute" in refusal(lambda: save(whole_day, starts=[840, 0, 840]))
