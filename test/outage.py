#!/usr/bin/env python3
"""Cuts the built program off from its database in several ways, and watches its health check."""
import os
import socket
import threading
import time
import urllib.parse
from concurrent.futures import ThreadPoolExecutor

from server import await_health, call, health, running, sign_up

SECONDS = 10
DATABASE = urllib.parse.urlsplit(os.environ["DATABASE_URL"])


class Network:
    """Passes connections on to the database. In an outage they're `reset`, `stalled` until it's
    over, or `lost`, which leaves them open and silent for good, as a failover can."""

    def __init__(self):
        self.outage, self.sockets, self.lost = None, [], set()
        self.listener = socket.create_server(("127.0.0.1", 0))
        threading.Thread(target=self.accept, daemon=True).start()

    def url(self):
        user = DATABASE.netloc.rpartition("@")[0]
        return DATABASE._replace(netloc=f"{user}@127.0.0.1:{self.listener.getsockname()[1]}").geturl()

    def accept(self):
        while True:
            client, _ = self.listener.accept()
            if self.outage == "reset":
                client.close()
            elif self.outage == "lost":
                self.lost.add(client)
            else:
                server = socket.create_connection((DATABASE.hostname, DATABASE.port))
                self.sockets += [client, server]
                for ends in [(client, server), (server, client)]:
                    threading.Thread(target=self.relay, args=ends, daemon=True).start()

    def relay(self, source, sink):
        try:
            while data := source.recv(65536):
                while self.outage == "stalled":
                    time.sleep(0.05)
                if source not in self.lost:
                    sink.sendall(data)
        except OSError:
            pass
        if source not in self.lost:
            hang_up(sink)

    def cut(self, outage):
        self.outage = outage
        if outage == "lost":
            self.lost.update(self.sockets)
        if outage == "reset":
            for each in self.sockets:
                hang_up(each)


def hang_up(connection):
    try:
        connection.shutdown(socket.SHUT_RDWR)
    except OSError:
        pass


def expect_steady(status):
    for _ in range(3):
        time.sleep(0.3)
        assert health() == status


network = Network()
with running(DATABASE_URL=network.url()):
    home, token = sign_up("Okafor")
    for outage in ["reset", "stalled", "lost"]:
        # This fills the pool, so that the outage leaves it with many connections that don't work.
        with ThreadPoolExecutor(32) as pool:
            replies = pool.map(lambda _: call("GET", home, token=token)[0], range(200))
            assert set(replies) == {200}

        # These hold every place in the pool, and may still be waiting once the outage is over.
        network.cut(outage)
        for _ in range(32):
            threading.Thread(target=call, args=("GET", home, None, token), daemon=True).start()

        print(f"{outage}: 503 after {await_health(503, SECONDS):.1f} s")
        expect_steady(503)
        network.outage = None
        print(f"{outage}: 200 after {await_health(200, SECONDS):.1f} s")
        expect_steady(200)
