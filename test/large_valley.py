#!/usr/bin/env python3
"""Runs the built server with a valley far larger than a real one, and times the board's queries.

It also works out the best move by making every move and counting again, and compares the two.
"""
import http.cookiejar
import json
import os
import random
import subprocess
import time
import urllib.error
import urllib.request
import uuid

DISTRICTS, POSTS, CREWS, LOG_LINES = 300, 60, 60, 2000
EMAIL, PASSWORD = "sue@example.com", "a-long-password"
URL = os.environ["URL"].rstrip("/")

browser = urllib.request.build_opener(urllib.request.HTTPCookieProcessor(http.cookiejar.CookieJar()))


def call(path, **arguments):
    headers = {"content-type": "application/json", "origin": URL, "idempotency-key": str(uuid.uuid4())}
    request = urllib.request.Request(f"{URL}/_calls/{path}", json.dumps(arguments).encode(), headers)
    try:
        return json.loads(browser.open(request, timeout=30).read() or "null")
    except urllib.error.HTTPError as refusal:
        raise SystemExit(f"{path}: {refusal.code} {refusal.read().decode()}")


def timed(path, **arguments):
    began = time.monotonic()
    result = call(path, **arguments)
    print(f"{path}: {(time.monotonic() - began) * 1000:.0f} ms")
    return result


def wait_for_server():
    for _ in range(300):
        try:
            return browser.open(f"{URL}/healthz", timeout=5)
        except OSError:
            time.sleep(0.1)
    raise SystemExit("The server didn't start.")


def join_crew(crew_id):
    [me] = call("people/list")
    change = {"was": me["details"], "now": {**me["details"], "crew_id": crew_id}}
    call("people/update", id=me["id"], change=change)


def check_large_valley():
    chance = random.Random(1)
    districts = [call("districts/add", name=f"District {n}") for n in range(DISTRICTS)]
    reach = {}
    for n in range(POSTS):
        reached = chance.sample(districts, chance.randint(5, 25))
        reach[call("posts/add", details={"name": f"Post {n}", "districts": reached})] = set(reached)

    # The crews crowd into a few posts, so that most moves help and have to be ranked.
    places = [chance.choice(list(reach)[:12]) for _ in range(CREWS)]
    for n, post in enumerate(places):
        crew = call("crews/add", name=f"Medic {n}")
        join_crew(crew)
        call("reports/set_status", crew_id=crew, revision=0, choice={"free": post})

    restless = call("crews/add", name="Restless")
    for n in range(LOG_LINES):
        call("reports/set_status", crew_id=restless, revision=n, choice="off_duty" if n % 2 else "busy")

    def covered(posts):
        return len(set().union(*(reach[post] for post in posts)))

    most = max(covered(places[:n] + [post] + places[n + 1:]) for n in range(CREWS) for post in reach)
    board, plans = timed("board/current"), timed("moves/suggestions")["plans"]
    assert sum(district["level"] != "uncovered" for district in board["districts"]) == covered(places)
    assert plans[0]["benefit"] == most - covered(places)
    assert len(timed("board/unstaffed")) == CREWS  # all but the last that Sue joined
    timed("moves/request", seen=plans[0])
    everything = {"search": "", "filter": "", "sort": "", "page": 1, "page_size": 25}
    assert timed("history/search", query=everything)["total"] == CREWS + LOG_LINES + 1


settings = {**os.environ, "ADMIN_EMAIL": EMAIL, "ADMIN_PASSWORD": PASSWORD}
server = subprocess.Popen([os.environ["PROGRAM"]], env=settings, stderr=subprocess.DEVNULL)
try:
    wait_for_server()
    call("account/sign_in", email=EMAIL, password=PASSWORD)
    check_large_valley()
finally:
    server.terminate()
    server.wait()
