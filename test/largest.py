#!/usr/bin/env python3
"""Runs the built server on the largest stash and patterns that its limits allow."""
import http.client
import json
import os
import subprocess
import time
from concurrent.futures import ThreadPoolExecutor
from urllib.parse import quote

DESIGNER = "the-designer-token-for-this-script"
YARNS, LOTS, SWATCHES, COLORS, SIZES, PAGE = 500, 20, 20, 24, 20, 50


def call(method, path, token=None, body=None, status=200):
    connection = http.client.HTTPConnection("127.0.0.1", int(os.environ["PORT"]), timeout=120)
    headers = {"content-type": "application/json"}
    if token:
        headers["authorization"] = f"Bearer {token}"
    connection.request(method, path, None if body is None else json.dumps(body), headers)
    reply = connection.getresponse()
    text = reply.read()
    connection.close()
    assert reply.status == status, (method, path[:40], reply.status, text[:300])
    return text


def timed(path, token):
    began = time.monotonic()
    text = call("GET", path, token)
    print(f"GET {path}: {len(text):,} bytes in {time.monotonic() - began:.2f} s")
    return json.loads(text)


def long_name(number):
    return f"{number:03}" + "🧶" * 97


def pattern(number, colors=COLORS, sizes=SIZES):
    return {
        "name": long_name(number),
        "gauge": 22,
        "colors": [{"name": long_name(c), "allows_mixing": True} for c in range(colors)],
        "sizes": [
            {"name": long_name(s), "meters": {long_name(c): 10_000 + s + c for c in range(colors)}}
            for s in range(sizes)
        ],
    }


# A gram is a meter.
def label(number):
    return {"name": long_name(0), "color": long_name(number), "ball_grams": 1, "ball_meters": 1}


# Yarn n has 20 lots of n + 1 meters. None is enough, so every color wants the same few.
def add_yarn(knitter, number):
    path = f"/yarns/{json.loads(call('POST', '/yarns', knitter, label(number), 201))['id']}"
    for lot in range(LOTS):
        call("PUT", f"{path}/lots/{quote(long_name(lot))}", knitter, {"grams": number + 1})
    for at in range(SWATCHES):
        swatch = {"strands": 1, "needle_mm": at + 1, "stitches": 30 - at, "width_cm": 10}
        call("POST", f"{path}/swatches", knitter, swatch)
    return path


def least_short(size):
    needed = sum(10_000 + size + color for color in range(COLORS))
    return needed - sum(LOTS * (YARNS - rank) for rank in range(COLORS))


def check():
    call("POST", "/patterns", DESIGNER, pattern(0, colors=COLORS + 1), 400)
    call("POST", "/patterns", DESIGNER, pattern(0, sizes=SIZES + 1), 400)
    for number in range(PAGE):
        call("POST", "/patterns", DESIGNER, pattern(number), 201)

    knitter = json.loads(call("POST", "/knitters", None, {"name": long_name(0)}, 201))["token"]
    with ThreadPoolExecutor(4) as pool:
        paths = list(pool.map(lambda number: add_yarn(knitter, number), range(YARNS)))
    call("POST", "/yarns", knitter, label(YARNS), 409)
    extra = {"strands": 2, "needle_mm": 4, "stitches": 15, "width_cm": 10}
    call("POST", f"{paths[0]}/swatches", knitter, extra, 409)

    assert len(timed("/yarns", knitter)["items"]) == 100
    patterns = timed("/patterns", knitter)["items"]
    assert len(patterns) == PAGE

    expected = [least_short(size) for size in range(SIZES)]
    report = timed(f"/patterns/{patterns[0]['id']}/match", knitter)
    assert [size["short_meters"] for size in report["sizes"]] == expected
    assert {size["gauge_source"] for size in report["sizes"]} == {"measured"}
    assert len({color["yarn"]["id"] for color in report["sizes"][0]["colors"]}) == COLORS

    with ThreadPoolExecutor(2) as pool:
        for page in pool.map(lambda _: timed("/matches", knitter), range(2)):
            assert len(page["items"]) == PAGE
            for item in page["items"]:
                assert [size["short_meters"] for size in item["sizes"]] == expected
                assert {size["gauge_source"] for size in item["sizes"]} == {"measured"}


server = subprocess.Popen([os.environ["PROGRAM"]], env={**os.environ, "DESIGNER_TOKEN": DESIGNER})
try:
    for _ in range(300):
        try:
            call("GET", "/healthz")
            break
        except OSError:
            time.sleep(0.1)
    check()
finally:
    server.terminate()
    server.wait()
