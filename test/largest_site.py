#!/usr/bin/env python3
"""Runs the built server on the largest site that it accepts, with real sockets and a real clock."""
import json
import os
import resource
import socket
import subprocess
import time
from concurrent.futures import ThreadPoolExecutor
from contextlib import contextmanager

PORT = int(os.environ["PORT"])
COMMAND = [os.environ["PROGRAM"], "--listen", f"127.0.0.1:{PORT}", "--site", "site.json"]
GENERATORS = [f"generator-{n:022}" for n in range(32)]
LOADS = [f"load-{n:027}" for n in range(1000)]
FEW_FILES = 128


def write_site(loads):
    rating = {
        "kw": 100_000, "step_kw": 40_000, "start_seconds": 1, "trim_hz": 50,
        "tank_litres": 1_000_000, "idle_litres_per_hour": 1, "full_litres_per_hour": 600_000,
    }
    site = {
        "generators": [{"name": name, **rating} for name in GENERATORS],
        "battery": {"kwh": 1_000_000, "inverter_kw": 100_000, "charger_kw": 100_000},
        "loads": [{"name": name, "kw": 3_200} for name in loads],
    }
    with open("site.json", "w") as file:
        json.dump(site, file)


class Client:
    def __init__(self):
        self.stream = socket.create_connection(("127.0.0.1", PORT), timeout=60).makefile("rw")

    def send(self, command):
        self.stream.write(command + "\n")
        self.stream.flush()
        return self.stream.readline()

    def ask(self, command):
        words = self.send(command).split()
        assert words[:1] == ["ok"], (command, words)
        return [self.stream.readline() for _ in range(int(words[1]) if words[1:] else 0)]

    def status(self, subject):
        [line] = [line for line in self.ask("status") if line.startswith(subject + " ")]
        return dict(word.split("=") for word in line.split() if "=" in word)


def run_blackout():
    operator = Client()
    assert operator.status("battery")["uncovered"] == str(len(LOADS[31:]))
    operator.ask("mains off")
    assert operator.status("dropped")["names"] == ",".join(LOADS[31:])

    # The engines start by the real clock.
    for name in GENERATORS:
        operator.ask(f"start {name}")
    time.sleep(1.5)
    assert operator.status(f"generator {GENERATORS[0]}")["state"] == "running"

    # Each set has its own caller, and they all ask at once.
    with ThreadPoolExecutor(len(GENERATORS)) as pool:
        list(pool.map(lambda name: Client().ask(f"sync {name}"), GENERATORS))

    operator.ask("advance 3600")
    assert operator.status("dropped")["count"] == "0"
    for name in GENERATORS:
        assert operator.status(f"generator {name}")["kw"] == "100000"

    monitors = [Client() for _ in range(100)]
    with ThreadPoolExecutor(len(monitors)) as pool:
        for query in ["loads", "events"]:
            assert all(len(lines) == 1000 for lines in pool.map(lambda c: c.ask(query), monitors))

    # Every tank runs dry in the second hour, and the battery takes over again.
    operator.ask("advance 3600")
    assert operator.status("bus")["state"] == "dead"
    assert operator.status("dropped")["names"] == ",".join(LOADS[31:])


def run_timetable():
    operator = Client()
    operator.ask("auto on")

    # Two callers race for each of the timetable's 100 places.
    bookings = [f"book {600 + n // 2 * 400} {610 + n // 2 * 400}" for n in range(200)]
    with ThreadPoolExecutor(20) as pool:
        replies = list(pool.map(lambda line: Client().send(line), bookings))
    assert all(sorted(replies[n:n + 2]) == ["err overlap\n", "ok\n"] for n in range(0, 200, 2))
    assert operator.send("book 90000 90001") == "err too_many\n"

    # In each of eight blackouts, every set has five events and the mains three. No load has any.
    operator.ask("advance 3600")
    events = operator.ask("events") + operator.ask("events 1000")
    assert not any(" load " in event for event in events)
    assert events[8 * (32 * 5 + 3) - 1].endswith(f"=3530 generator {GENERATORS[-1]} state=stopped\n")
    assert len(operator.ask("timetable")) == 92


def run_demand():
    operator = Client()

    def demand_all(kw):
        def demand_some(first):
            caller = Client()
            for name in LOADS[first::20]:
                caller.ask(f"demand {name} {kw}")

        with ThreadPoolExecutor(20) as pool:
            list(pool.map(demand_some, range(20)))

    demand_all(100_000)
    assert operator.status("mains")["kw"] == "100000000"
    assert operator.status("battery")["uncovered_kw"] == "99900000"
    events = [event.split(maxsplit=3)[3] for event in operator.ask("events")]
    assert sorted(events) == [f"load {name} kw=100000\n" for name in LOADS]

    # A set can carry just one such load, and the battery takes back none that it shed.
    for command in ["auto on", "mains off", "advance 60"]:
        operator.ask(command)
    assert operator.status("dropped")["names"] == ",".join(LOADS[32:])

    demand_all(1)
    assert operator.status("dropped")["count"] == "0"

    # One rise that's beyond the last set's step fills the inverter, and sheds every other load.
    operator.ask("auto off")
    for name in GENERATORS[1:]:
        operator.ask(f"stop {name}")
    operator.ask("advance 3600")
    operator.ask(f"demand {LOADS[0]} 100000")
    assert operator.ask("loads")[0].endswith(" kw=100000 supply=battery\n")
    assert operator.status("dropped")["names"] == ",".join(LOADS[1:])


def fill_with_callers():
    callers = []
    for _ in range(FEW_FILES):
        callers.append(Client())
        reply = callers[-1].send("advance 0")
        if reply != "ok\n":
            break

    assert reply == "err full\n" and callers[-1].stream.read() == "", reply
    for caller in callers[:-1]:
        caller.ask("status")
    assert len(callers) > 1


@contextmanager
def running_server(set_limits=None):
    server = subprocess.Popen(COMMAND, stdout=subprocess.PIPE, text=True, preexec_fn=set_limits)
    try:
        assert server.stdout.readline().startswith("listening on")
        yield
        server.terminate()
        assert server.wait(timeout=10) == 0
    finally:
        server.kill()


write_site(LOADS + ["one-too-many"])
refused = subprocess.run(COMMAND, capture_output=True, text=True, timeout=30)
assert refused.returncode == 2 and "more than 1000 loads" in refused.stderr, refused

write_site(LOADS)
with running_server():
    run_blackout()
    second = subprocess.run(COMMAND, capture_output=True, text=True, timeout=30)
    assert second.returncode == 1 and "already in use" in second.stderr, second

with running_server():
    run_timetable()

with running_server():
    run_demand()

# The listener works out how many callers fit from its limit on open files.
with running_server(lambda: resource.setrlimit(resource.RLIMIT_NOFILE, (FEW_FILES, FEW_FILES))):
    fill_with_callers()
