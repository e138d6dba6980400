#!/usr/bin/env python3
"""Has a second buyer send 10,000 invitations to be a buyer, and checks that the built server can
still disable them, and withdraws and names every one."""
import contextlib
import http.cookiejar
import json
import os
import pathlib
import re
import subprocess
import tempfile
import time
import urllib.request
import uuid
from concurrent.futures import ThreadPoolExecutor

ORIGIN, PASSWORD = os.environ["URL"], "a-long-test-password"


def new_browser():
    return urllib.request.build_opener(
        urllib.request.ProxyHandler({}), urllib.request.HTTPCookieProcessor(http.cookiejar.CookieJar())
    )


def call(browser, route, **arguments):
    headers = {"Content-Type": "application/json", "Origin": ORIGIN, "Idempotency-Key": uuid.uuid4().hex}
    request = urllib.request.Request(f"{ORIGIN}/_calls/{route}", json.dumps(arguments).encode(), headers)
    return json.load(browser.open(request, timeout=30))


def wait_for(attempt):
    for _ in range(300):
        with contextlib.suppress(OSError):
            if result := attempt():
                return result
        time.sleep(0.1)
    raise TimeoutError


def check(log):
    first, second = new_browser(), new_browser()
    wait_for(lambda: first.open(f"{ORIGIN}/healthz", timeout=5))
    call(first, "account/sign_in", email="buyer@example.com", password=PASSWORD)
    call(first, "people/invite", name="Di", email="di@example.com", role="buyer")
    code = wait_for(lambda: re.search(r"reset#([\w-]+)[^\w-]", log.read_text()))[1]
    call(second, "reset/set_password", code=code, password=PASSWORD)
    call(second, "account/sign_in", email="di@example.com", password=PASSWORD)
    second_id = call(first, "people/list")[1]["id"]

    addresses = [f"person{number}@example.com" for number in range(10_000)]
    with ThreadPoolExecutor(8) as pool:
        list(pool.map(lambda email: call(second, "people/invite", name="A", email=email, role="buyer"), addresses))

    withdrawn = call(first, "people/set_disabled", id=second_id, is_disabled=True)
    assert sorted(withdrawn) == sorted(addresses)
    assert [person["name"] for person in call(first, "people/list")] == ["Buyer", "Di"]


with tempfile.TemporaryDirectory() as data, tempfile.NamedTemporaryFile() as output:
    settings = {"DATA": data, "ADMIN_EMAIL": "buyer@example.com", "ADMIN_PASSWORD": PASSWORD, "SMTP": "log"}
    server = subprocess.Popen([os.environ["PROGRAM"]], env=os.environ | settings, stdout=output, stderr=output)
    try:
        check(pathlib.Path(output.name))
    finally:
        server.kill()
        server.wait()
