#!/usr/bin/env python3
# Logs ten busy seasons in the built server, kills it, and reads the same diagrams back.
import time
from concurrent.futures import ThreadPoolExecutor

from client import Server, call

OUTINGS, READINGS_EACH = 250, 40


# The boat always makes 5 knots, so the closest angle that's logged is the best.
def sail(number, sails_id):
    details = {"title": f"Outing {number}", "date": "2020-06-01", "notes": ""}
    outing_id = call("outings/start", details=details)
    for i in range(READINGS_EACH):
        reading = {"wind": 4 + number % 22, "angle": 40 + 3 * i, "side": "port", "speed": 5}
        call("readings/log", outing_id=outing_id, measurement=reading | {"sails_id": sails_id})


with Server() as server:
    sails_id = call("sails/add", name="Main + jib")
    with ThreadPoolExecutor(8) as pool:
        list(pool.map(lambda number: sail(number, sails_id), range(OUTINGS)))

    began = time.monotonic()
    diagrams = call("diagram/all")
    print(f"The diagrams took {time.monotonic() - began:.3f} s.")
    counted = sum(point["reading_count"] for it in diagrams for point in it["points"])
    assert counted == OUTINGS * READINGS_EACH, counted
    advice = [(it["upwind"]["sailed_angle"], float(it["upwind"]["progress"])) for it in diagrams]
    assert advice == [(40, 3.83)] * 6, advice

    server.crash_and_restart()
    assert call("diagram/all") == diagrams
    assert [it["percent"] for it in call("outings/list")] == [100] * OUTINGS
