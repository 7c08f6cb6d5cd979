#!/usr/bin/env python3
"""Runs the built server with a whole facility on it, kills it, and checks what it kept.

PROGRAM is the server and PORT a free port. UNITS and MONTHS set the size.
"""
import datetime
import http.client
import json
import os
import subprocess
import threading
import time
from concurrent.futures import ThreadPoolExecutor

UNITS = int(os.environ.get("UNITS", 500))
MONTHS = int(os.environ.get("MONTHS", 6))
CHAIN_UNITS = 100  # One tenant rents this many, and lends them all to each of 50 helpers.
TOKENS = {role: role + "-token-for-this-script" for role in ("owner", "staff", "keypad")}
TODAY = datetime.datetime.now(datetime.timezone.utc).date()
DOORS = [f"door-{i}" for i in range(63)]  # With the gate, these make the longest route.

connections = threading.local()


def call(role, method, path, body=None):
    if not hasattr(connections, "server"):
        connections.server = http.client.HTTPConnection("127.0.0.1", int(os.environ["PORT"]))
    headers = {"authorization": "Bearer " + TOKENS[role], "content-type": "application/json"}
    connections.server.request(method, path, body and json.dumps(body), headers)
    response = connections.server.getresponse()
    text = response.read()
    assert response.status < 300, (method, path, response.status, text)
    return json.loads(text)


def timed(role, method, path, body=None):
    began = time.monotonic()
    reply = call(role, method, path, body)
    print(f"{(time.monotonic() - began) * 1000:8.1f} ms  {method} {path}")
    return reply


def start(zone="UTC"):
    settings = {f"{role.upper()}_TOKENS": f"{role}:{token}" for role, token in TOKENS.items()}
    with open("server.log", "a") as log:
        server = subprocess.Popen(
            [os.environ["PROGRAM"]],
            env={**os.environ, **settings, "TIME_ZONE": zone},
            stdout=subprocess.PIPE,
            stderr=log,
        )
    assert server.stdout.readline(), open("server.log").read()
    vars(connections).clear()
    return server


def restart(server, zone="UTC"):
    server.kill()
    server.wait()
    began = time.monotonic()
    server = start(zone)
    print(f"{(time.monotonic() - began) * 1000:8.1f} ms  start in {zone}")
    return server


def days_ago(days):
    return str(TODAY - datetime.timedelta(days))


def record(rental, reference, **entry):
    return call("staff", "PUT", f"/rentals/{rental}/entries/{reference}", entry)


def is_overdue(number):
    return number % 10 == 0


def add_unit(number, tenant):
    """Adds a rented unit and its history, and returns the rental's id and the tenant's code."""
    route = ["front"] + (DOORS if number < CHAIN_UNITS else [DOORS[number % len(DOORS)]])
    call("owner", "PUT", f"/units/u{number}", {"route": route, "walk_order": number})
    tenant = tenant or call("staff", "POST", "/tenants", {"name": f"Tenant {number}"})
    rental = call("staff", "POST", "/rentals", {"tenant": tenant["id"], "unit": f"u{number}"})["id"]
    for month in range(MONTHS):
        record(rental, f"rent-{month}", type="charge", cents=10**9, due_on=days_ago(60 + 30 * month))
        if not is_overdue(number):
            record(rental, f"check-{month}", type="payment", cents=10**9)
    if is_overdue(number):
        for step in ("curfew", "lockout", "overlock"):
            record(rental, step, type="notice", step=step, delivered_on=days_ago(20))
    return rental, tenant["pin"]


def opens(pin):
    return timed("keypad", "POST", "/points/front/check", {"pin": pin})["opens"]


server = start()
try:
    week = ["mon", "tue", "wed", "thu", "fri", "sat", "sun"]
    call("owner", "PUT", "/hours", {"opening": [{"days": week, "from": "00:00", "until": "00:00"}]})
    call("owner", "PUT", "/points/front", {"kind": "gate"})
    for door in DOORS:
        call("owner", "PUT", f"/points/{door}", {"kind": "door"})
    chain = call("staff", "POST", "/tenants", {"name": "x" * 200})
    with ThreadPoolExecutor(16) as pool:
        units = list(pool.map(lambda n: add_unit(n, chain if n < CHAIN_UNITS else None), range(UNITS)))
    loan = {"helper": "x" * 200, "rentals": [rental for rental, _ in units[:CHAIN_UNITS]]}
    for _ in range(50):
        call("staff", "POST", f"/tenants/{chain['id']}/helpers", loan)

    server = restart(server)

    overdue = [{"unit": f"u{n}", "action": "add", "is_urgent": False} for n in range(UNITS) if is_overdue(n)]
    assert timed("staff", "GET", "/walking-list")["stops"] == overdue
    assert timed("staff", "GET", "/notices-due")["notices"] == []
    assert len(timed("staff", "GET", f"/tenants/{chain['id']}")["rentals"]) == CHAIN_UNITS
    assert len(timed("staff", "GET", f"/tenants/{chain['id']}/codes")["codes"]) == 51
    assert opens(chain["pin"])

    rental, pin = units[CHAIN_UNITS]
    assert not opens(pin)
    for month in range(MONTHS):
        record(rental, f"check-{month}", type="payment", cents=10**9)
    assert opens(pin)
    assert len(call("staff", "GET", "/walking-list")["stops"]) == len(overdue) - 1

    # Two zones that are a day apart stand in for a night with the server down. It's not about to
    # be midnight in them.
    now = datetime.datetime.now(datetime.timezone.utc)
    hours_behind = 10 if 10 <= now.hour < 12 else 12
    eve = (now - datetime.timedelta(hours=hours_behind)).date()
    server = restart(server, f"Etc/GMT+{hours_behind}")
    call("owner", "PUT", "/late-fee", {"cents": 2000, "days_overdue": 1})
    owed = []
    for number, (rental, _) in enumerate(units):
        terms = {"cents": 10**9, "from": str(eve + datetime.timedelta(number % 2))}
        before = call("staff", "GET", f"/rentals/{rental}")["balance_cents"]
        call("staff", "PUT", f"/rentals/{rental}/rent", terms)
        owed.append(before + 10**9 + (0 if number % 2 else 2000))
    for _ in range(2):
        server = restart(server, f"Etc/GMT-{24 - hours_behind}")
        for (rental, _), cents in reversed(list(zip(units, owed))):
            assert call("staff", "GET", f"/rentals/{rental}")["balance_cents"] == cents

    # Every rent has been posted by now, so each can be moved, and no move charges it again.
    for (rental, _), cents in zip(units, owed):
        assert call("staff", "PUT", f"/rentals/{rental}/due-day", {"day": 31})["balance_cents"] == cents
    server = restart(server, f"Etc/GMT-{24 - hours_behind}")
    for rental, _ in units:
        due_on = call("staff", "GET", f"/rentals/{rental}")["next_rent"]["due_on"]
        assert (datetime.date.fromisoformat(due_on) + datetime.timedelta(1)).day == 1
    timed("staff", "PUT", f"/rentals/{units[0][0]}/due-day", {"day": 15})

    server.terminate()
    assert server.wait(10) == 0
finally:
    server.kill()
