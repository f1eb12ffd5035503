#!/usr/bin/env python3
"""Runs the built server on the largest stash, patterns and projects that its limits allow."""
import http.client
import json
import os
import subprocess
import time
from concurrent.futures import ThreadPoolExecutor
from urllib.parse import quote

DESIGNER = "the-designer-token-for-this-script"
YARNS, LOTS, SWATCHES, COLORS, SIZES, PAGE, PROJECTS = 500, 20, 20, 24, 20, 50, 100


# Returns the reply's body, or if `status` is None, its status.
def call(method, path, token=None, body=None, status=200, key=None):
    connection = http.client.HTTPConnection("127.0.0.1", int(os.environ["PORT"]), timeout=120)
    headers = {"content-type": "application/json"}
    if token:
        headers["authorization"] = f"Bearer {token}"
    if key:
        headers["idempotency-key"] = key
    connection.request(method, path, None if body is None else json.dumps(body), headers)
    reply = connection.getresponse()
    text = reply.read()
    connection.close()
    if status is None:
        return reply.status
    assert reply.status == status, (method, path[:40], reply.status, text[:300])
    return text


def timed(path, token, method="GET", body=None, status=200, key=None):
    began = time.monotonic()
    text = call(method, path, token, body, status, key)
    print(f"{method} {path[:40]}: {len(text):,} bytes in {time.monotonic() - began:.2f} s")
    return text and json.loads(text)


def long_name(number):
    return f"{number:03}" + "🧶" * 97


def pattern(number, colors=COLORS, sizes=SIZES):
    return {
        "name": long_name(number),
        "gauge": 22,
        "colors": [{"name": long_name(c), "allows_mixing": True} for c in range(colors)],
        "sizes": [
            {"name": long_name(s), "meters": {long_name(c): 10_000 + s + c for c in range(colors)}}
            for s in range(sizes)
        ],
    }


# A gram is a meter.
def label(number):
    return {"name": long_name(0), "color": long_name(number), "ball_grams": 1, "ball_meters": 1}


# Yarn n has 20 lots of n + 1 meters. None is enough, so every color wants the same few.
def add_yarn(knitter, number):
    path = f"/yarns/{json.loads(call('POST', '/yarns', knitter, label(number), 201))['id']}"
    for lot in range(LOTS):
        call("PUT", f"{path}/lots/{quote(long_name(lot))}", knitter, {"grams": number + 1})
    for at in range(SWATCHES):
        swatch = {"strands": 1, "needle_mm": at + 1, "stitches": 30 - at, "width_cm": 10}
        call("POST", f"{path}/swatches", knitter, swatch)
    return path


def least_short(size):
    needed = sum(10_000 + size + color for color in range(COLORS))
    return needed - sum(LOTS * (YARNS - rank) for rank in range(COLORS))


def free_meters(knitter):
    total, after = 0, ""
    while after is not None:
        page = json.loads(call("GET", f"/yarns?after={after}", knitter))
        total += sum(lot["free_meters"] for yarn in page["items"] for lot in yarn["lots"])
        after = page.get("next")
    return total


def check_choices(knitter, ids, pattern_id):
    uses = [f"use={ids[color]}:{quote(long_name(color))}" for color in range(COLORS)]
    query = "&".join(uses + [f"yarn_id={yarn_id}" for yarn_id in ids])
    for size in timed(f"/patterns/{pattern_id}/match?{query}", knitter)["sizes"]:
        assert [color["yarn"]["id"] for color in size["colors"]] == ids[:COLORS]


# Frees all but a meter of the last color's 20 lots, and takes them back.
def check_lengths(knitter, project):
    path, color = f"/projects/{project['id']}/length", project["colors"][-1]
    before, whole = free_meters(knitter), color["needed_meters"]

    def set_length(meters, status=200):
        return timed(path, knitter, "PUT", {"color": color["color"], "meters": meters}, status)

    assert len(set_length(1)["colors"][-1]["lots"]) == 1
    assert free_meters(knitter) == before + whole - 1
    assert f"{100_000 - whole:.2f} m" in set_length(100_000, 409)["error"]
    assert set_length(whole) == project
    assert free_meters(knitter) == before

    # Every color is halved at once, and then restored.
    def scale(each, share):
        call("PUT", path, knitter, {"color": each["color"], "meters": each["needed_meters"] * share})

    total = sum(each["needed_meters"] for each in project["colors"])
    for share in [0.5, 1]:
        with ThreadPoolExecutor(COLORS) as pool:
            list(pool.map(scale, project["colors"], [share] * COLORS))
        assert free_meters(knitter) == before + total * (1 - share)
    assert timed(f"/projects/{project['id']}", knitter) == project


# Each size but the last takes every lot of 24 yarns. The last takes a meter of each color.
def check_projects(knitter, ids):
    design = pattern(PAGE)
    for at, size in enumerate(design["sizes"]):
        for color in range(COLORS):
            whole_yarn = LOTS * (at * COLORS + color + 1)
            size["meters"][long_name(color)] = whole_yarn if at < SIZES - 1 else 1
    pattern_id = json.loads(call("POST", "/patterns", DESIGNER, design, 201))["id"]

    def new_project(size):
        chosen = {long_name(color): ids[size * COLORS + color] for color in range(COLORS)}
        return {"pattern_id": pattern_id, "size": long_name(size), "yarns": chosen}

    def start(body):
        return call("POST", "/projects", knitter, body, None)

    small = {"pattern_id": pattern_id, "size": long_name(SIZES - 1)}
    before = free_meters(knitter)
    with ThreadPoolExecutor(10) as pool:
        assert sorted(pool.map(start, [new_project(0)] * 10)) == [201] + [409] * 9
        assert set(pool.map(start, map(new_project, range(1, SIZES - 2)))) == {201}

        # This one is sent ten times at once, under a key that fills most of the headers.
        retry = ("/projects", knitter, "POST", new_project(SIZES - 2), 201, "k" * 60_000)
        large, *repeats = pool.map(lambda _: timed(*retry), range(10))
    assert repeats == [large] * 9
    assert sum(len(color["lots"]) for color in large["colors"]) == COLORS * LOTS
    for _ in range(PROJECTS - SIZES):
        assert start(small) == 201
    timed("/projects", knitter, "POST", small, 201)
    assert start(small) == 409

    projects = timed("/projects", knitter)["items"]
    assert len(projects) == PROJECTS and large in projects
    held = sum(color["needed_meters"] for project in projects for color in project["colors"])
    assert free_meters(knitter) == before - held
    timed("/yarns", knitter)
    timed("/matches", knitter)
    check_lengths(knitter, large)
    held_lot = f"/yarns/{ids[0]}/lots/{quote(long_name(0))}"
    assert "includes_projects" in timed(held_lot, knitter, "PUT", {"grams": 0}, 409)["error"]

    timed(f"/projects/{large['id']}/finish", knitter, "POST", status=204)
    timed(f"/projects/{projects[0]['id']}", knitter, "DELETE", status=204)
    freed = sum(color["needed_meters"] for color in projects[0]["colors"])
    assert free_meters(knitter) == before - held + freed


# Each new name is compared with all of her others.
def check_look_alikes(knitter, paths):
    straight, curly = [{**label(0), "color": "🧶" * 99 + mark} for mark in "'’"]
    timed(paths[-1], knitter, "PUT", straight)
    assert timed(paths[0], knitter, "PUT", curly, 409)["code"] == "yarn_exists"
    timed(paths[-1], knitter, "PUT", label(YARNS - 1))


def check():
    call("POST", "/patterns", DESIGNER, pattern(0, colors=COLORS + 1), 400)
    call("POST", "/patterns", DESIGNER, pattern(0, sizes=SIZES + 1), 400)
    for number in range(PAGE):
        call("POST", "/patterns", DESIGNER, pattern(number), 201)

    knitter = json.loads(call("POST", "/knitters", None, {"name": long_name(0)}, 201))["token"]
    with ThreadPoolExecutor(4) as pool:
        paths = list(pool.map(lambda number: add_yarn(knitter, number), range(YARNS)))
    call("POST", "/yarns", knitter, label(YARNS), 409)
    extra = {"strands": 2, "needle_mm": 4, "stitches": 15, "width_cm": 10}
    call("POST", f"{paths[0]}/swatches", knitter, extra, 409)

    check_look_alikes(knitter, paths)
    assert timed("/yarns?" + "a&" * 24_000, knitter, status=400)["field"] == "a"
    timed("/yarns", knitter, body={f"{at}": True for at in range(4_000)}, status=400)

    assert len(timed("/yarns", knitter)["items"]) == 100
    patterns = timed("/patterns", knitter)["items"]
    assert len(patterns) == PAGE

    expected = [least_short(size) for size in range(SIZES)]
    report = timed(f"/patterns/{patterns[0]['id']}/match", knitter)
    assert [size["short_meters"] for size in report["sizes"]] == expected
    assert {size["gauge_source"] for size in report["sizes"]} == {"measured"}
    assert len({color["yarn"]["id"] for color in report["sizes"][0]["colors"]}) == COLORS

    with ThreadPoolExecutor(2) as pool:
        for page in pool.map(lambda _: timed("/matches", knitter), range(2)):
            assert len(page["items"]) == PAGE
            for item in page["items"]:
                assert [size["short_meters"] for size in item["sizes"]] == expected
                assert {size["gauge_source"] for size in item["sizes"]} == {"measured"}

    ids = [int(path.removeprefix("/yarns/")) for path in paths]
    check_choices(knitter, ids, patterns[0]["id"])
    check_projects(knitter, ids)


server = subprocess.Popen([os.environ["PROGRAM"]], env={**os.environ, "DESIGNER_TOKEN": DESIGNER})
try:
    for _ in range(300):
        try:
            call("GET", "/healthz")
            break
        except OSError:
            time.sleep(0.1)
    check()
finally:
    server.terminate()
    server.wait()
