# Starts the built server, whose path is the first argument, and calls it as the page would.
import http.cookiejar, json, os, socket, subprocess, sys, time, urllib.request, uuid
from contextlib import contextmanager

with socket.socket() as probe:
    probe.bind(("127.0.0.1", 0))
    port = probe.getsockname()[1]

site = f"http://127.0.0.1:{port}"
cookies = urllib.request.HTTPCookieProcessor(http.cookiejar.CookieJar())
browser = urllib.request.build_opener(urllib.request.ProxyHandler({}), cookies)
email, password = "chair@example.com", str(uuid.uuid4())


def call(name, **arguments):
    headers = {"content-type": "application/json", "origin": site}
    body = json.dumps(arguments, ensure_ascii=False).encode()
    request = urllib.request.Request(f"{site}/_calls/{name}", body, headers)
    return json.load(browser.open(request, timeout=30))


def wait_until_up():
    for _ in range(300):
        try:
            return browser.open(f"{site}/healthz", timeout=5)
        except OSError:
            time.sleep(0.1)
    sys.exit("The server didn't start.")


@contextmanager
def running(folder, **other_settings):
    settings = {"PORT": str(port), "DATA": folder, "ADMIN_EMAIL": email, "ADMIN_PASSWORD": password}
    server = subprocess.Popen([sys.argv[1]], env=os.environ | settings | other_settings)
    try:
        wait_until_up()
        yield
    finally:
        server.kill()
        server.wait()
