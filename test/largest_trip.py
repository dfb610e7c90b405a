#!/usr/bin/env python3
"""Fills a trip to every limit on the built server, and then reads it, changes it and deletes it.

It then passes one camper's items down the longest line that 30 nights allow. With --everyone, it
does that for all 50 campers' items, as slow/longest_lines.sh has it do. Last, it passes a full
trip's items on in bulk, through the last two keepers of that line, or with --everyone through all.
"""
import http.client
import json
import os
import re
import subprocess
import sys
import time
import uuid
from concurrent.futures import ThreadPoolExecutor
from datetime import datetime, timedelta, timezone
from pathlib import Path

LOG = Path("server.log")
TODAY = datetime.now(timezone.utc).date()
DATES = {"arrives": str(TODAY - timedelta(days=2)), "leaves": str(TODAY + timedelta(days=28))}
RELAY_DATES = {"arrives": str(TODAY - timedelta(days=1)), "leaves": str(TODAY + timedelta(days=29))}


def wait_for_log(pattern, start=0):
    for _ in range(3000):
        if found := re.search(pattern, LOG.read_text()[start:]):
            return found
        time.sleep(0.01)
    raise TimeoutError(f"the server never logged {pattern}:\n{LOG.read_text()[start:]}")


class Camper:
    def __init__(self, name):
        self.name, self.cookie = name, ""
        account = {"name": name, "email": f"{name}@example.com", "password": "a-long-password"}
        start = len(LOG.read_text())
        self.call("account/join", **account)
        code = wait_for_log(r"mail: +(\w{4}-\w{4}-\w{4})", start)[1]
        self.call("account/join", **account, code=code)

    def call(self, export, status=200, **arguments):
        connection = http.client.HTTPConnection("127.0.0.1", int(os.environ["PORT"]), timeout=60)
        connection.request("POST", f"/_calls/{export}", json.dumps(arguments), {
            "content-type": "application/json",
            "cookie": self.cookie,
            "idempotency-key": str(uuid.uuid4()),
            "origin": os.environ["URL"],
        })
        reply = connection.getresponse()
        body = reply.read()
        assert reply.status == status, f"{export} got {reply.status}: {body}"
        if cookies := reply.headers.get_all("set-cookie"):
            self.cookie = "; ".join(cookie.split(";")[0] for cookie in cookies)
        return json.loads(body)

    def timed(self, export, **arguments):
        began = time.monotonic()
        result = self.call(export, **arguments)
        print(f"{export} took {time.monotonic() - began:.2f} s")
        return result


def fill_trip(organizer, details):
    trip = organizer.call("trips/start", details=details)
    for number in range(100):
        organizer.call("needs/add", trip_id=trip, details={"name": f"Thing {number}"})

    code = organizer.call("invitations/code", trip_id=trip)
    others = [Camper(f"camper{number}") for number in range(49)]
    for camper in others:
        attendance = {"stay": DATES, "party": 12}
        camper.call("invitations/accept", trip_id=trip, code=code, attendance=attendance,
                    name=camper.name)

    needs = organizer.call("plans/one", trip_id=trip)["needs"]
    for camper in [organizer] + others:
        for _ in range(10):
            need = needs.pop(0)
            needs.append(need)
            camper.call("pledges/add", trip_id=trip, seen=need, count=10, label="")
    return trip, others


def leave_on(camper, trip, was, day, status=200):
    before, after = [{"stay": DATES | {"leaves": str(it)}, "party": 12} for it in (was, day)]
    camper.call("campers/set_dates", status, trip_id=trip, warned=[],
                change={"was": before, "now": after})


def all_gear(camper, trip):
    return [pledge["gear"] for pledge in camper.call("plans/one", trip_id=trip)["pledges"]]


def endings(items, step):
    return [{"item_id": gear["id"], "giver_id": ([gear["owner"]] + gear["keepers"])[step]["id"],
             "keeper_ids": [it["id"] for it in gear["keepers"][step:]], "is_last_agreed": True}
            for gear in items if gear["keepers"]]


def hand_everything_over(organizer, others, trip):
    owners = {camper.name: camper for camper in others}
    for camper in others:
        leave_on(camper, trip, DATES["leaves"], TODAY)

    def offer(gear):
        organizer.call("keeping/offer", trip_id=trip, seen=gear)

    def accept(gear):
        owners[gear["owner"]["name"]].call("keeping/accept", trip_id=trip, seen=gear)

    for step in (offer, accept):
        theirs = [gear for gear in all_gear(organizer, trip) if gear["owner"]["name"] in owners]
        with ThreadPoolExecutor(8) as pool:
            list(pool.map(step, theirs))


def check_gear_in_keepers_hands(organizer, others, trip, details):
    keeper_id = organizer.timed("plans/one", trip_id=trip)["me"]["id"]

    def held(items):
        return [{"item_id": it["id"], "keeper_id": keeper_id}
                for it in items if it["happened"]]

    gear = all_gear(organizer, trip)
    assert len(held(gear)) == 4900
    refusal = organizer.timed("campers/leave", status=400, trip_id=trip)
    assert json.dumps(refusal).count("'s Thing") == 4900
    refusal = others[-1].timed("pledges/withdraw", status=400, trip_id=trip, seen=gear[-1])
    assert "ann has camper48's Thing 99 #10." in json.dumps(refusal)

    leave_on(others[0], trip, TODAY, TODAY - timedelta(days=1), status=400)
    leave_on(others[0], trip, TODAY, TODAY + timedelta(days=3))
    removal = {"camper": gear[-1]["owner"], "held": held(gear[-100:])}
    organizer.timed("campers/remove", trip_id=trip, seen=removal, warned=endings(gear[-100:], 0))
    deletion = {"details": details, "held": held(all_gear(organizer, trip))}
    assert len(deletion["held"]) == 4700
    organizer.timed("trips/delete", trip_id=trip, seen=deletion)


def start_relay(organizer, others, owners):
    """Returns a trip, and 30 campers who each leave a day after the last. The rest leave first."""
    details = {"name": "Relay", "place": "", "dates": RELAY_DATES, "notes": ""}
    trip = organizer.call("trips/start", details=details)
    organizer.call("needs/add", trip_id=trip, details={"name": "Stove"})
    code = organizer.call("invitations/code", trip_id=trip)
    for number, camper in enumerate(others):
        leaves = TODAY + timedelta(days=number if number < 29 else 0)
        attendance = {"stay": RELAY_DATES | {"leaves": str(leaves)}, "party": 1}
        camper.call("invitations/accept", trip_id=trip, code=code, attendance=attendance,
                    name=camper.name)

    [need] = organizer.call("plans/one", trip_id=trip)["needs"]
    for camper in owners:
        for _ in range(10):
            camper.call("pledges/add", trip_id=trip, seen=need, count=10, label="")
    return trip, others[:29] + [organizer]


def pass_everything_on(relay, everyone, trip):
    by_name = {camper.name: camper for camper in everyone}
    for days, keeper in enumerate(relay[1:]):
        def last_in_line(gear):
            return ([gear["owner"]] + gear["keepers"])[-1]

        def offer(gear):
            keeper.call("keeping/offer", trip_id=trip, seen=gear)

        def accept(gear):
            by_name[last_in_line(gear)["name"]].call("keeping/accept", trip_id=trip, seen=gear)

        leaving_day = str(TODAY + timedelta(days=days))
        for step in (offer, accept):
            leaving = [gear for gear in all_gear(keeper, trip)
                       if last_in_line(gear)["stay"]["leaves"] == leaving_day]
            with ThreadPoolExecutor(8) as pool:
                list(pool.map(step, leaving))


def warnings_for_a_day_earlier(camper, items):
    """In a relay, they'd then leave with their giver. Their own items' keepers are asked again."""
    return [{"item_id": gear["id"], "outcome": "lapses" if place else "is_asked_again",
             "keeper_id": gear["keepers"][max(place - 1, 0)]["id"],
             "later_ids": [it["id"] for it in gear["keepers"][max(place, 1):]]}
            for gear in items for place, person in enumerate([gear["owner"]] + gear["keepers"])
            if person["name"] == camper.name]


def check_longest_lines(organizer, others):
    owners = others + [organizer] if "--everyone" in sys.argv else others[:1]
    trip, relay = start_relay(organizer, others, owners)
    pass_everything_on(relay, others + [organizer], trip)

    def first_item():
        return organizer.timed("plans/one", trip_id=trip)["pledges"][0]["gear"]

    def leave_earlier(place, status):
        was, now = [{"stay": RELAY_DATES | {"leaves": str(TODAY + timedelta(days=it))}, "party": 1}
                    for it in (place, place - 1)]
        warned = warnings_for_a_day_earlier(relay[place], all_gear(organizer, trip))
        relay[place].timed("campers/set_dates", status=status, trip_id=trip, warned=warned,
                           change={"was": was, "now": now})

    assert len(first_item()["keepers"]) == 29
    assert organizer.timed("plans/mine")[0]["coverage"] == "covered"
    leave_earlier(1, status=400)
    relay[1].timed("campers/leave", status=400, trip_id=trip)
    relay[0].timed("keeping/call_off", trip_id=trip, seen=first_item(), step=28)
    leave_earlier(27, status=200)
    assert len(first_item()["keepers"]) == 26
    relay[20].timed("campers/leave", trip_id=trip)
    assert len(first_item()["keepers"]) == 19


def check_everything_at_once(organizer, others):
    trip, relay = start_relay(organizer, others, others + [organizer])
    plan = organizer.call("plans/one", trip_id=trip)
    shown = {camper["name"]: camper for camper in plan["campers"]}
    by_name = {camper.name: camper for camper in others}
    giver_of = {it["gear"]["id"]: it["gear"]["owner"]["name"] for it in plan["pledges"]}

    def terms(item_ids, keeper=None):
        return [{"item_id": it, "giver_id": shown[giver_of[it]]["id"],
                 "day": shown[giver_of[it]]["stay"]["leaves"],
                 "keeper": keeper and [keeper["id"], keeper["stay"]]} for it in item_ids]

    keepers = relay[1:] if "--everyone" in sys.argv else relay[-2:]
    for keeper in keepers:
        send = Camper.timed if keeper is organizer else Camper.call
        last_day = shown[keeper.name]["stay"]["leaves"]
        leaving = [it for it in giver_of if shown[giver_of[it]]["stay"]["leaves"] < last_day]
        for giver in {giver_of[it] for it in leaving}:
            send(by_name[giver], "keeping/ask_all", trip_id=trip, keeper_id=shown[keeper.name]["id"],
                 seen=terms(it for it in leaving if giver_of[it] == giver))
        send(keeper, "keeping/accept_all", trip_id=trip, seen=terms(leaving, shown[keeper.name]))
        giver_of |= dict.fromkeys(leaving, keeper.name)

    lines = [gear["keepers"] for gear in all_gear(organizer, trip) if gear["keepers"]]
    assert len(lines) == 4900 and all(line[-1]["name"] == "ann" for line in lines)
    assert [it["name"] for it in lines[0]] == [it.name for it in keepers]

    # Nearly every line begins with this keeper, so no removal has more to warn of.
    first = shown[keepers[0].name]
    affected = [it for it in all_gear(organizer, trip) if first in [it["owner"]] + it["keepers"]]
    held = [{"item_id": it["id"], "keeper_id": it["keepers"][it["happened"] - 1]["id"]}
            for it in affected if it["happened"]]
    organizer.timed("campers/remove", trip_id=trip, seen={"camper": first, "held": held},
                    warned=endings(affected, 0))
    assert first not in organizer.call("plans/one", trip_id=trip)["campers"]


def check_largest_trip():
    organizer = Camper("ann")
    details = {"name": "Jamboree", "place": "", "dates": DATES, "notes": ""}
    trip, others = fill_trip(organizer, details)

    assert len(organizer.timed("plans/one", trip_id=trip)["pledges"]) == 5000
    [summary] = organizer.timed("plans/mine")
    assert (summary["people"], summary["coverage"]) == (1 + 49 * 12, "covered")

    change = {"was": {"stay": DATES, "party": 1}, "now": {"stay": DATES, "party": 2}}
    organizer.timed("campers/set_dates", trip_id=trip, warned=[], change=change)
    hand_everything_over(organizer, others, trip)
    check_gear_in_keepers_hands(organizer, others, trip, details)
    assert organizer.call("plans/mine") == []
    check_longest_lines(organizer, others)
    check_everything_at_once(organizer, others)


with LOG.open("w") as log:
    settings = os.environ | {"SMTP": "log"}
    server = subprocess.Popen([os.environ["PROGRAM"]], env=settings, stdout=log, stderr=log)
try:
    wait_for_log("listening on")
    check_largest_trip()
finally:
    server.terminate()
    server.wait()
