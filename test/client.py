"""Starting the built server, and calling it.

A script starts in an empty folder, with the program's path in PROGRAM and a free port in PORT.
"""
import http.client
import json
import os
import socket
import subprocess
import time

PROGRAM = os.environ["PROGRAM"]
PORT = int(os.environ["PORT"])


class Server:
    """Runs the built server for the length of a `with` block."""

    def __enter__(self):
        self._start()
        return self

    def __exit__(self, *_):
        self.process.kill()

    def crash_and_restart(self):
        self.process.kill()
        self.process.wait()
        self._start()

    def stop(self):
        self.process.terminate()
        assert self.process.wait(30) == 0, "the server didn't stop cleanly"

    def _start(self):
        """Starts the server, and waits until it's listening."""
        self.process = subprocess.Popen([PROGRAM], stdout=subprocess.DEVNULL, stderr=open("server.log", "a"))
        while self.process.poll() is None:
            try:
                socket.create_connection(("127.0.0.1", PORT)).close()
                return
            except ConnectionRefusedError:
                time.sleep(0.05)
        raise AssertionError("the server didn't start")


def send(token, method, path, body=None):
    """Returns the reply's status and its body."""
    headers = {"Content-Type": "application/json"}
    if token:
        headers["Authorization"] = f"Bearer {token}"
    connection = http.client.HTTPConnection("127.0.0.1", PORT, timeout=60)
    connection.request(method, path, None if body is None else json.dumps(body), headers)
    response = connection.getresponse()
    text = response.read()
    connection.close()
    return response.status, text


def call(token, method, path, body=None, status=200):
    """Returns the reply's JSON, once its status has been checked."""
    got, text = send(token, method, path, body)
    assert got == status, (method, path, got, text[:200])
    return json.loads(text) if text else None


def join(name):
    return call(None, "POST", "/join", {"name": name, "password": "a long password"})["token"]
