"""Starts the built server and calls it, for the scripts beside this file. It isn't a test itself."""
import contextlib
import http.cookiejar
import json
import os
import subprocess
import time
import urllib.request
import uuid
from decimal import Decimal

ORIGIN = os.environ["URL"]
BUYER_EMAIL, PASSWORD = "buyer@example.com", "a-long-test-password"


class Client:
    """One person's browser, with its own cookies."""

    def __init__(self):
        cookies = urllib.request.HTTPCookieProcessor(http.cookiejar.CookieJar())
        self.browser = urllib.request.build_opener(urllib.request.ProxyHandler({}), cookies)

    def call(self, route, **arguments):
        headers = {"Content-Type": "application/json", "Origin": ORIGIN, "Idempotency-Key": uuid.uuid4().hex}
        body = json.dumps(arguments, separators=(",", ":")).encode()
        request = urllib.request.Request(f"{ORIGIN}/_calls/{route}", body, headers)
        return json.load(self.browser.open(request, timeout=30), parse_float=Decimal)


def wait_for(attempt):
    for _ in range(300):
        with contextlib.suppress(OSError):
            if result := attempt():
                return result
        time.sleep(0.1)
    raise TimeoutError


@contextlib.contextmanager
def running(data, log=None):
    """Serves the folder `data`, and yields the buyer, who is signed in. Mail is printed to `log`."""
    settings = {"DATA": data, "ADMIN_EMAIL": BUYER_EMAIL, "ADMIN_PASSWORD": PASSWORD, "SMTP": "log"}
    process = subprocess.Popen([os.environ["PROGRAM"]], env=os.environ | settings, stdout=log, stderr=log)
    try:
        buyer = Client()
        wait_for(lambda: buyer.browser.open(f"{ORIGIN}/healthz", timeout=5))
        buyer.call("account/sign_in", email=BUYER_EMAIL, password=PASSWORD)
        yield buyer
    finally:
        process.kill()
        process.wait()
