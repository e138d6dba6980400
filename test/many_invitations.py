#!/usr/bin/env python3
"""Has a second buyer send 10,000 invitations to be a buyer, and checks that the built server can
still disable them, and withdraws and names every one."""
import pathlib
import re
import tempfile
from concurrent.futures import ThreadPoolExecutor

import built_server
from built_server import PASSWORD


def check(first, log):
    second = built_server.Client()
    first.call("people/invite", name="Di", email="di@example.com", role="buyer")
    code = built_server.wait_for(lambda: re.search(r"reset#([\w-]+)[^\w-]", log.read_text()))[1]
    second.call("reset/set_password", code=code, password=PASSWORD)
    second.call("account/sign_in", email="di@example.com", password=PASSWORD)
    second_id = first.call("people/list")[1]["id"]

    addresses = [f"person{number}@example.com" for number in range(10_000)]
    with ThreadPoolExecutor(8) as pool:
        list(pool.map(lambda email: second.call("people/invite", name="A", email=email, role="buyer"), addresses))

    withdrawn = first.call("people/set_disabled", id=second_id, is_disabled=True)
    assert sorted(withdrawn) == sorted(addresses)
    assert [person["name"] for person in first.call("people/list")] == ["Buyer", "Di"]


with tempfile.TemporaryDirectory() as data, tempfile.NamedTemporaryFile() as output:
    with built_server.running(data, log=output) as buyer:
        check(buyer, pathlib.Path(output.name))
