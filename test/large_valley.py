#!/usr/bin/env python3
"""Runs the built server with a valley far larger than a real one, and times the board's queries.

It also works out the best move by making every move and counting again, and compares the two. It
does so for one request after another, with no crew arriving, until nothing more is suggested.
Then they all arrive, and it checks that they're spared.
"""
import http.cookiejar
import itertools
import json
import os
import random
import subprocess
import time
import urllib.error
import urllib.request
import uuid

DISTRICTS, POSTS, CREWS, LOG_LINES = 300, 60, 60, 2000
EMAIL, PASSWORD = "sue@example.com", "a-long-password"
URL = os.environ["URL"].rstrip("/")

browser = urllib.request.build_opener(urllib.request.HTTPCookieProcessor(http.cookiejar.CookieJar()))
slowest = {}


def call(path, **arguments):
    headers = {"content-type": "application/json", "origin": URL, "idempotency-key": str(uuid.uuid4())}
    request = urllib.request.Request(f"{URL}/_calls/{path}", json.dumps(arguments).encode(), headers)
    try:
        return json.loads(browser.open(request, timeout=30).read() or "null")
    except urllib.error.HTTPError as refusal:
        raise SystemExit(f"{path}: {refusal.code} {refusal.read().decode()}")


def timed(path, **arguments):
    began = time.monotonic()
    result = call(path, **arguments)
    slowest[path] = max(slowest.get(path, 0), (time.monotonic() - began) * 1000)
    return result


def wait_for_server():
    for _ in range(300):
        try:
            return browser.open(f"{URL}/healthz", timeout=5)
        except OSError:
            time.sleep(0.1)
    raise SystemExit("The server didn't start.")


def join_crew(crew_id):
    [me] = call("people/list")
    change = {"was": me["details"], "now": {**me["details"], "crew_id": crew_id}}
    call("people/update", id=me["id"], change=change)


def take_all_advice(reach, drives, places):
    """Takes each crew that's sent out of `places`, and returns its id and destination."""
    def covered(posts):
        return set().union(*(reach[post] for post in posts))

    sent, destinations = [], []
    while True:
        now, later = covered(places), covered(places + destinations)
        ranks = []
        for n, place in enumerate(places):
            others = covered(places[:n] + places[n + 1:])
            for post in reach.keys() - {place}:
                ranks.append((len(now - others - reach[post]) - len(reach[post] - later), drives[place, post]))

        board, advice = timed("board/current"), timed("moves/suggestions")
        assert sum(district["level"] != "uncovered" for district in board["districts"]) == len(now)
        assert board.get("uncovered_later") == (DISTRICTS - len(later) if destinations else None)
        if min(ranks)[0] >= 0:
            assert not advice["plans"] and advice["is_waiting"]
            return list(zip(sent, destinations))

        best = advice["plans"][0]
        assert (-best["benefit"], best["drive"]["minutes"]) == min(ranks)
        assert best in timed("moves/options", crew_id=best["crew_id"])
        timed("moves/request", seen=best)
        places.remove(best["from"]["id"])
        sent.append(best["crew_id"])
        destinations.append(best["to"]["id"])


def check_arrivals_are_spared(arrivals):
    for crew, post in arrivals:
        join_crew(crew)
        timed("reports/set_status", crew_id=crew, revision=2, choice={"free": post})

    # These posts reach districts that nobody covers, so nearly every crew has a move that helps.
    for n in range(4):
        reached = [call("districts/add", name=f"Hill {n} {m}") for m in range(10 + n)]
        call("posts/add", details={"name": f"Hill {n}", "districts": reached})

    board, plans = timed("board/current"), timed("moves/suggestions")["plans"]
    moved = {crew for crew, _ in arrivals}
    assert set(board["just_moved"]) == moved
    everything = [plan for crew in board["crews"] for plan in timed("moves/options", crew_id=crew["id"])]
    assert plans[0]["benefit"] == max(plan["benefit"] for plan in everything)
    assert len(plans) == 3 and not any(plan["crew_id"] in moved for plan in plans[1:])


def check_large_valley():
    chance = random.Random(1)
    districts = [call("districts/add", name=f"District {n}") for n in range(DISTRICTS)]
    reach = {}
    for n in range(POSTS):
        reached = chance.sample(districts, chance.randint(5, 25))
        reach[call("posts/add", details={"name": f"Post {n}", "districts": reached})] = set(reached)

    drives = {}
    for one, other in itertools.combinations(reach, 2):
        minutes = drives[one, other] = drives[other, one] = chance.randint(1, 180)
        call("drives/set", **{"from": one, "to": other, "change": {"was": None, "now": minutes}})

    # The crews crowd into a few posts, so that most moves help and have to be ranked.
    places = [chance.choice(list(reach)[:12]) for _ in range(CREWS)]
    for n, post in enumerate(places):
        crew = call("crews/add", name=f"Medic {n}")
        join_crew(crew)
        call("reports/set_status", crew_id=crew, revision=0, choice={"free": post})

    restless = call("crews/add", name="Restless")
    for n in range(LOG_LINES):
        call("reports/set_status", crew_id=restless, revision=n, choice="off_duty" if n % 2 else "busy")

    arrivals = take_all_advice(reach, drives, places)
    assert len(timed("board/unstaffed")) == CREWS  # all but the last that Sue joined
    everything = {"search": "", "filter": "", "sort": "", "page": 1, "page_size": 25}
    assert timed("history/search", query=everything)["total"] == CREWS + LOG_LINES + len(arrivals)

    spare = call("posts/add", details={"name": "Spare", "districts": []})
    for post in reach:
        call("drives/set", **{"from": spare, "to": post, "change": {"was": None, "now": 5}})
    [listed] = [post for post in call("posts/list") if post["id"] == spare]
    timed("posts/remove", seen=listed)
    left = timed("drives/list", **{"from": places[0]})
    assert (len(left["drives"]), left["untimed_pairs"]) == (POSTS - 1, 0)

    check_arrivals_are_spared(arrivals)
    for path, milliseconds in slowest.items():
        print(f"{path}: {milliseconds:.0f} ms at most")


settings = {**os.environ, "ADMIN_EMAIL": EMAIL, "ADMIN_PASSWORD": PASSWORD}
server = subprocess.Popen([os.environ["PROGRAM"]], env=settings, stderr=subprocess.DEVNULL)
try:
    wait_for_server()
    call("account/sign_in", email=EMAIL, password=PASSWORD)
    check_large_valley()
finally:
    server.terminate()
    server.wait()
