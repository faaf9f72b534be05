#!/usr/bin/env python3
# Runs the built program over real sockets on a garage as large as Utrecht's: 12,500 spaces and
# 84 days, with about two million sensor changes and a million scans. It checks every line.
import datetime
import http.server
import itertools
import json
import os
import subprocess
import threading
import time

AISLES, SPACES, DAYS, PAGE_SIZE = 125, 100, 84, 20_000
START = datetime.datetime(2027, 1, 1)
DATES = [(START + datetime.timedelta(days=day)).strftime("%Y-%m-%d") for day in range(DAYS + 1)]
NOW = f"{DATES[DAYS]}T00:00:00Z"
WRECKS_COME = 44  # the day


def change(space, day, clock, state):
    return f'{{"space":"{space}","at":"{DATES[day]}T{clock}Z","state":"{state}"}}'


def scan(sticker, space, day, fields="", clock="12:00:00"):
    return f'{{"sticker":"{sticker}","space":"{space}","at":"{DATES[day]}T{clock}Z"{fields}}}'


class Space:
    """Each subclass is one kind of space. It gives a day's records, and its rows on the list."""

    def __init__(self, aisle, number):
        self.number = number
        self.name = f"{aisle}-{number}"
        self.next_door = f"{aisle}-{number + 1}"
        self.sticker = f"NL-{self.name}"

    def changes(self, day):
        return []

    def scans(self, day):
        return []

    def rows(self):
        return []

    def scan_new_sticker(self, day, fields=""):
        replaces = f',"replaces":"{self.sticker}/{day - 1}"'
        return scan(f"{self.sticker}/{day}", self.name, day, replaces + fields)


class Commuter(Space):
    """Takes the bike home each night."""

    def changes(self, day):
        yield change(self.name, day, f"07:{self.number % 60:02}:00", "occupied")
        yield change(self.name, day, "18:00:00", "empty")

    def scans(self, day):
        yield scan(self.sticker, self.name, day)


def renewed(number):
    return f',"seal_broken":true,"seal":"{number}"'


class SealedCommuter(Commuter):
    """Gets a new seal every day."""

    def scans(self, day):
        yield scan(self.sticker, self.name, day, renewed(f"S{day}"))


class RelabeledCommuter(Commuter):
    """Gets a new seal and a new sticker every day."""

    def scans(self, day):
        yield self.scan_new_sticker(day, renewed(f"S{day}"))


class Wreck(Space):
    """Never leaves, though its sensor flickers every morning."""

    def changes(self, day):
        if day >= WRECKS_COME:
            yield change(self.name, day, "06:00:00", "occupied")
            yield change(self.name, day, "09:00:00", "empty")
            yield change(self.name, day, self.reads_occupied_again(day), "occupied")

    def reads_occupied_again(self, day):
        return "09:00:20"

    def scans(self, day):
        if day >= WRECKS_COME:
            yield scan(self.sticker, self.name, day)

    def rows(self):
        yield f"{self.name} OVERDUE {self.sticker} 39d 12h to 39d 18h"


class RelabeledWreck(Wreck):
    """Gets a new sticker every day."""

    def scans(self, day):
        if day >= WRECKS_COME:
            yield self.scan_new_sticker(day)

    def rows(self):
        yield f"{self.name} OVERDUE {self.sticker}/{DAYS - 1} 39d 12h to 39d 18h"


class UnscannedWreck(Wreck):
    def scans(self, day):
        return []

    def rows(self):
        yield f"{self.name} doubtful ? 0d 0h to 39d 18h no scan says which bike this is"


class WideWreck(Wreck):
    """Also trips the next space's sensor, and is only scanned in its own."""

    def rows(self):
        yield f"{self.name}+{self.next_door} OVERDUE {self.sticker} 39d 12h to 39d 18h"


class BesideWideWreck(UnscannedWreck):
    def rows(self):
        return []


class DoubleScannedWreck(Wreck):
    """A wide wreck that's scanned in its own space, and a second later in the next."""

    def scans(self, day):
        if day >= WRECKS_COME:
            yield scan(self.sticker, self.name, day, clock="12:00:24")
            yield scan(self.sticker, self.next_door, day, clock="12:00:25")

    def rows(self):
        reason = "could have left while the sensor flickered"
        yield f"{self.name}+{self.next_door} doubtful {self.sticker} 9d 11h to 39d 18h {reason}"


class BesideDoubleScannedWreck(BesideWideWreck):
    """Its sensor loses the wreck once."""

    def reads_occupied_again(self, day):
        return "09:05:00" if day == 74 else "09:00:20"


class StuckSensor(Wreck):
    """Its records are a wreck's, but its commuter is once found in the street."""

    def scans(self, day):
        if day >= WRECKS_COME:
            yield scan(self.sticker, "street" if day == 50 else self.name, day)

    def rows(self):
        yield f"{self.name} doubtful {self.sticker} 0d 0h to 33d 12h the sensor may be stuck"
        yield f"{self.name} sensor stayed occupied when a bike came or left"


class OfflineSensor(Space):
    def changes(self, day):
        yield change(self.name, day, "01:00:00", "offline")

    def rows(self):
        yield f"{self.name} sensor offline since 2027-01-01 01:00 UTC"


class WreckWithOutage(Space):
    def changes(self, day):
        if day >= WRECKS_COME:
            yield change(self.name, day, "06:00:00", "occupied")
        if day == 70:
            yield change(self.name, day, "09:00:00", "offline")
            yield change(self.name, day, "09:05:00", "occupied")


class SealedWreck(WreckWithOutage):
    """Every round records its seal, and each of its scans is sent twice."""

    def scans(self, day):
        if day >= WRECKS_COME:
            seal = renewed("S1") if day == WRECKS_COME else ',"seal":"S1"'
            yield from [scan(self.sticker, self.name, day, seal)] * 2

    def rows(self):
        yield f"{self.name} OVERDUE {self.sticker} 39d 12h to 39d 18h tag it if seal S1 is intact"


class WreckToCheck(WreckWithOutage):
    """Only the first round records its seal."""

    def scans(self, day):
        if day >= WRECKS_COME:
            yield scan(self.sticker, self.name, day, ',"seal":"S1"' if day == WRECKS_COME else "")

    def rows(self):
        yield f"{self.name} CHECK {self.sticker} 13d 12h to 39d 18h tag it if seal S1 is intact"


class BikeToSeal(Space):
    def changes(self, day):
        if day == 74:
            yield change(self.name, day, "06:00:00", "occupied")

    def scans(self, day):
        if day >= 74:
            yield scan(self.sticker, self.name, day)

    def rows(self):
        yield f"{self.name} seal {self.sticker} 9d 12h to 9d 18h"


# Every aisle has these, by the space's number. The rest are plain commuters.
KINDS = {
    10: Wreck,
    15: RelabeledWreck,
    20: WideWreck,
    21: BesideWideWreck,
    24: DoubleScannedWreck,
    25: BesideDoubleScannedWreck,
    30: UnscannedWreck,
    35: StuckSensor,
    40: OfflineSensor,
    50: SealedWreck,
    60: WreckToCheck,
    70: BikeToSeal,
    **dict.fromkeys(range(71, 90), SealedCommuter),
    **dict.fromkeys(range(90, SPACES), RelabeledCommuter),
}
GARAGE = [
    [KINDS.get(number, Commuter)(aisle, number) for number in range(SPACES)]
    for aisle in range(AISLES)
]


def changes():
    for day in range(DAYS):
        for space in itertools.chain(*GARAGE):
            if day == 0:
                yield change(space.name, day, "00:00:00", "empty")
            yield from space.changes(day)


def scans():
    for day in range(DAYS):
        for space in itertools.chain(*GARAGE):
            yield from space.scans(day)


feeds = {"/changes": changes(), "/scans": scans()}
cursors = itertools.count()


class Servers(http.server.BaseHTTPRequestHandler):
    def do_GET(self):
        path = self.path.split("?")[0]
        if path == "/garage":
            aisles = [
                {"name": str(aisle), "racks": [[space.name for space in spaces]]}
                for aisle, spaces in enumerate(GARAGE)
            ]
            body = json.dumps({"recorded_until": NOW, "aisles": aisles})
        else:
            items = list(itertools.islice(feeds[path], PAGE_SIZE))
            cursor = json.dumps(str(next(cursors)) if items else None)
            body = f'{{"items":[{",".join(items)}],"next":{cursor}}}'
        self.send_response(200)
        self.send_header("Content-Length", str(len(body)))
        self.end_headers()
        self.wfile.write(body.encode())

    def log_message(self, *_):
        pass


server = http.server.ThreadingHTTPServer(("127.0.0.1", int(os.environ["PORT"])), Servers)
threading.Thread(target=server.serve_forever, daemon=True).start()

url = f"http://127.0.0.1:{server.server_port}"
settings = {"SENSORS_URL": url, "SENSORS_TOKEN": "placeholder", "SCANS_URL": url, "SCANS_TOKEN": "placeholder"}
began = time.monotonic()
command = [os.environ["PROGRAM"], "--at", NOW, "--seal-after", "7"]
output = subprocess.check_output(command, env={**os.environ, **settings}, text=True)
print(f"took {time.monotonic() - began:.1f} s")

expected = [f"Walking list for {DATES[DAYS]} 00:00 UTC, with a limit of 28 days"]
for aisle, spaces in enumerate(GARAGE):
    expected.append(f"Aisle {aisle}")
    expected += [row for space in spaces for row in space.rows()]
expected.append("500 overdue, 375 doubtful, 250 suspect sensors, 125 to check, 125 to seal")

lines = [" ".join(line.split()) for line in output.splitlines() if line]
for line, wanted in itertools.zip_longest(lines, expected):
    assert line == wanted, (line, wanted)
