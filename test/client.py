"""What the scripts share: starting the built server, and calling it.

A script starts in an empty folder, with the program's path in PROGRAM and a free port in PORT.
"""
import http.client
import json
import os
import socket
import subprocess
import time

PORT = int(os.environ["PORT"])


def start():
    """Starts the server, and waits until it's listening."""
    server = subprocess.Popen([os.environ["PROGRAM"]], stdout=subprocess.DEVNULL, stderr=open("server.log", "a"))
    while server.poll() is None:
        try:
            socket.create_connection(("127.0.0.1", PORT)).close()
            return server
        except ConnectionRefusedError:
            time.sleep(0.05)
    raise AssertionError("the server didn't start")


def send(token, method, path, body=None):
    """Returns the reply's status and its body."""
    headers = {"Content-Type": "application/json"}
    if token:
        headers["Authorization"] = f"Bearer {token}"
    connection = http.client.HTTPConnection("127.0.0.1", PORT, timeout=60)
    connection.request(method, path, None if body is None else json.dumps(body), headers)
    response = connection.getresponse()
    text = response.read()
    connection.close()
    return response.status, text


def call(token, method, path, body=None, status=200):
    """Returns the reply's JSON, once its status has been checked."""
    got, text = send(token, method, path, body)
    assert got == status, (method, path, got, text[:200])
    return json.loads(text) if text else None


def join(name):
    return call(None, "POST", "/join", {"name": name, "password": "a long password"})["token"]


def even_pages(measures, count):
    """An edition's pages, with about as many measures on each."""
    ends = [measures * number // count for number in range(count + 1)]
    return [{"number": n, "first": ends[n - 1] + 1, "last": ends[n]} for n in range(1, count + 1)]
