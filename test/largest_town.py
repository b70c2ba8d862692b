#!/usr/bin/env python3
"""Takes the largest town through the built server, from pasting it to correcting it and its tallies."""
import http.cookiejar
import json
import os
import re
import subprocess
import time
import urllib.error
import urllib.request
import uuid

URL = os.environ["URL"]
PASSWORD = "a-long-enough-password"
SIZE, DISTRICT_SIZE, BORDERS_EACH = 200, 20, 12


class Refusal(Exception):
    pass


class Client:
    def __init__(self):
        cookies = urllib.request.HTTPCookieProcessor(http.cookiejar.CookieJar())
        self.opener = urllib.request.build_opener(cookies, urllib.request.ProxyHandler({}))

    def call(self, export, **arguments):
        headers = {"Content-Type": "application/json", "Idempotency-Key": str(uuid.uuid4())}
        body = json.dumps(arguments).encode()
        try:
            reply = self.opener.open(urllib.request.Request(f"{URL}/_calls/{export}", body, headers))
        except urllib.error.HTTPError as refusal:
            raise Refusal(f"{export}: {refusal.code} {refusal.read().decode()}")
        return json.loads(reply.read() or "null")


def wait_for_log(pattern):
    for _ in range(300):
        with open("server.log") as log:
            if found := re.search(pattern, log.read()):
                return found
        time.sleep(0.1)
    raise SystemExit(f"the server never logged {pattern}")


def name(place):
    return f"Neighborhood {place}".ljust(40, "x")


def open_largest_town(admin):
    limits = {"smallest": 1000 * DISTRICT_SIZE, "largest": 1000 * DISTRICT_SIZE + 1}
    exercise = admin.call("exercises/create", title="County", limits=limits)
    rows = [
        [name(place), "1000", *map(name, range(max(0, place - BORDERS_EACH), place))]
        for place in range(SIZE)
    ]
    pasted = "\n".join(map(",".join, [["Name", "Population"], *rows]))
    heading = admin.call("setup/paste", id=exercise, rows=pasted)
    assert heading == {"first": "Name", "second": "Population"}
    town = admin.call("exercises/get", id=exercise)["town"]
    admin.call("exercises/open", id=exercise, seen=town)
    return exercise


def correct_to_a_dead_end(admin):
    """The total still fits, but no district could have this neighborhood."""
    exercise = open_largest_town(admin)
    correction = {"id": exercise, "place": 0, "seen": 0, "population": 1005}
    try:
        admin.call("corrections/correct", **correction)
        raise SystemExit("there was no warning")
    except Refusal as refusal:
        assert "no_plan_found" in str(refusal), refusal
    admin.call("corrections/correct", **correction, accepts_no_plan=True)
    assert len(admin.call("exercises/get", id=exercise)["corrections"]) == 1


def invite_resident(admin):
    admin.call("people/invite", name="Ann", email="ann@example.com", role="resident")
    ann = Client()
    ann.call("reset/set_password", code=wait_for_log(r"/reset#([\w.-]+)")[1], password=PASSWORD)
    ann.call("account/sign_in", email="ann@example.com", password=PASSWORD)
    return ann


def correct_each_district(admin, exercise):
    places = list(range(0, SIZE, DISTRICT_SIZE))
    tallies = admin.call("results/tallies", id=exercise)
    for place in places:
        admin.call("corrections/correct", id=exercise, place=place, seen=0, population=1001)
    assert [it["place"] for it in admin.call("exercises/get", id=exercise)["corrections"]] == places
    [summary] = admin.call("results/summaries", id=exercise)
    assert summary["populations"] == [1000 * DISTRICT_SIZE + 1] * len(places)
    assert admin.call("results/tallies", id=exercise) == tallies


def tally(counts):
    return [[int(counts(a, b)) for b in range(SIZE)] for a in range(SIZE)]


def main():
    wait_for_log("listening")
    admin = Client()
    admin.call("account/sign_in", email="admin@example.com", password=PASSWORD)
    exercise, ann = open_largest_town(admin), invite_resident(admin)
    districts = [list(range(at, at + DISTRICT_SIZE)) for at in range(0, SIZE, DISTRICT_SIZE)]
    for chosen in [SIZE, 30]:
        plan = {"districts": districts, "filled_in": list(range(chosen, SIZE))}
        ann.call("proposals/submit", id=exercise, plan=plan)
        assert admin.call("results/tallies", id=exercise) == {
            "residents": 1,
            "together": tally(lambda a, b: a // DISTRICT_SIZE == b // DISTRICT_SIZE and max(a, b) < chosen),
            "with_a_say": tally(lambda a, b: min(a, b) < chosen),
        }
    correct_each_district(admin, exercise)
    correct_to_a_dead_end(admin)


settings = {"ADMIN_EMAIL": "admin@example.com", "ADMIN_PASSWORD": PASSWORD, "SMTP": "log"}
with open("server.log", "w") as log:
    server = subprocess.Popen(os.environ["PROGRAM"], env=os.environ | settings, stdout=log, stderr=log)
try:
    main()
finally:
    server.terminate()
    server.wait()
