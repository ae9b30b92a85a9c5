#!/usr/bin/env python3
# Fills the built server with as many readings as the boat may hold, and opens every page.
import datetime, re, time

from client import COLUMNS, OWNER, Server, call, log_line, refusal, sign_in, upload

BOAT_IS_FULL = "The boat can hold 300,000 readings"


def invite(name, email):
    sign_in(OWNER)
    call("people/invite", name=name, email=email)
    for _ in range(100):
        if mail := re.search(rf"{email}.*?/reset#([\w.-]+)", open("server.log").read(), re.S):
            call("reset/set_password", code=mail[1], password=OWNER["password"])
            return OWNER | {"email": email}
        time.sleep(0.1)
    raise SystemExit("The invitation wasn't sent.")


def day(number):
    return str(datetime.date(2025, 1, 1) + datetime.timedelta(number))


def details(number):
    return {"title": "All day", "date": day(number), "notes": ""}


def start_outing(number):
    return call("outings/start", details=details(number))


def take_back(outing_id):
    call("logs/take_back", seen=call("logs/list", outing_id=outing_id)[0]["log"])


# Every reading is pooled at the same point.
def save(outing_id, number, minutes=1_440):
    date = day(number)
    file = COLUMNS + b"".join(log_line(date, second) for second in range(0, 60 * minutes, 15))
    return upload("logs/save", file, outing_id=outing_id, day=date, steps=[{"from": 0, "sails_id": jib}])


def type_reading(outing_id):
    reading = {"sails_id": jib, "wind": 12, "angle": 45, "side": "port", "speed": 5}
    return call("readings/log", outing_id=outing_id, measurement=reading)


# Makes the calls that each page does, and returns the report of the outing's latest reading.
def open_every_page(outing_id, reading_count):
    assert [it["reading_count"] for it in call("diagram/all")[2]["points"]] == [300_000]
    assert sum(it["reading_count"] for it in call("outings/list")) == 300_000
    entries = call("outings/report", id=outing_id)["entries"]
    assert len(entries) == reading_count
    assert sum(it["log"]["reading_count"] for it in call("logs/list", outing_id=outing_id)) == reading_count
    call("readings/my_latest")
    pool = {"band": "moderate", "sails_id": jib, "round_angle": 45}
    assert call("diagram/point_report", **pool)["point"]["reading_count"] == 300_000
    slowest = {"sort": "author,percent,wind,angle,-speed", "page": 300, "page_size": 1_000}
    page = call("diagram/point_report", **pool, request=slowest)["readings"]
    assert (len(page["rows"]), page["total"]) == (1_000, 300_000)
    return call("readings/report", id=entries[0]["id"])


with Server() as server:
    ann, bo = invite("Ann", "ann@example.com"), invite("Bo", "bo@example.com")
    sign_in(OWNER)
    jib = call("sails/add", name="Jib")
    sign_in(ann)
    outings = [start_outing(number) for number in range(208)]
    for number, outing_id in enumerate(outings):
        assert save(outing_id, number) == 1_440

    last = start_outing(208)
    assert call("diagram/all")[2]["upwind"]["reading_count"] == 299_520
    assert BOAT_IS_FULL in refusal(lambda: save(last, 208))
    assert call("logs/minutes_in", day=day(208)) == []
    assert save(last, 208, minutes=480) == 480
    assert BOAT_IS_FULL in refusal(lambda: type_reading(last))
    open_every_page(last, 480)

    server.crash_and_restart()
    reading = open_every_page(last, 480)["reading"]

    was = reading["measurement"]
    reading["measurement"] = call(
        "readings/correct", id=reading["id"], change={"was": was, "now": was | {"speed": 5.5}}
    )
    sign_in(bo)
    call("questions/ask", seen=reading, reason="Surfing?")
    assert len(call("questions/all")) == 1

    sign_in(ann)
    assert save(last, 208, minutes=480) == 0
    take_back(last)
    type_reading(last)

    # The most that there can be to show: a full outing as well, and the longest names.
    for outing_id in outings[:7]:
        take_back(outing_id)
    full = start_outing(0)
    for number in range(7):
        call("outings/update", id=full, change={"was": details(max(number - 1, 0)), "now": details(number)})
        save(full, number, minutes=min(1_440, 10_000 - 1_440 * number))
    assert save(last, 208, minutes=559) == 559
    call("account/rename", name={"was": "Ann", "now": "𝕎" * 100})
    sign_in(OWNER)
    call("sails/rename", id=jib, name={"was": "Jib", "now": "𝕎" * 40})
    open_every_page(full, 10_000)

    genoa = call("sails/add", name="Genoa")
    sign_in(ann)
    whole_day = {"first": 0, "last": 1_439}
    assert call("stretches/set_sails", outing_id=full, stretch=whole_day, sails_id=genoa) == 10_000
