"""The built server and the calls to it, which the scripts share."""
import contextlib
import http.cookiejar
import json
import os
import subprocess
import tempfile
import time
import urllib.error
import urllib.request
import uuid

VARIETIES = 200
KINDS_OF_PLOT = 20
PLOT = {"length": 2, "width": 1.5, "count": 1, "rate": 20_000}  # Its packet weighs 150 g.
URL = os.environ["URL"]
LOGIN = {"email": "manager@example.com", "password": "a-long-password"}

cookies = http.cookiejar.CookieJar()
browser = urllib.request.build_opener(urllib.request.ProxyHandler({}), urllib.request.HTTPCookieProcessor(cookies))


def call(name, **arguments):
    headers = {"content-type": "application/json", "origin": URL, "idempotency-key": str(uuid.uuid4())}
    request = urllib.request.Request(f"{URL}/_calls/{name}", json.dumps(arguments).encode(), headers)
    try:
        return json.loads(browser.open(request, timeout=30).read() or "null")
    except urllib.error.HTTPError as refusal:
        raise SystemExit(f"{name} got {refusal.code}: {refusal.read().decode()}")


def wait_for_server():
    for _ in range(300):
        try:
            return browser.open(f"{URL}/healthz", timeout=5)
        except OSError:
            time.sleep(0.1)
    raise SystemExit("The server didn't start.")


def add_seed(number, grams):
    variety_id = call("varieties/add", details={"name": f"Variety {number}", "species": "Tall fescue"})
    details = {"code": f"L{number}", "harvest_year": 2020, "seeds_per_gram": 500}
    call("stock/receive", variety_id=variety_id, details=details, grams=grams, germination=80, tested_on="2021-01-15")
    return variety_id


@contextlib.contextmanager
def signed_in_server():
    with tempfile.TemporaryDirectory() as folder:
        settings = {"DATA": f"{folder}/data", "ADMIN_EMAIL": LOGIN["email"], "ADMIN_PASSWORD": LOGIN["password"]}
        server = subprocess.Popen([os.environ["PROGRAM"]], env={**os.environ, **settings}, stderr=subprocess.DEVNULL)
        try:
            wait_for_server()
            call("account/sign_in", **LOGIN)
            yield
        finally:
            server.terminate()
            server.wait()
