#!/usr/bin/env python3
# Runs the built program over real sockets on a garage as large as Utrecht's: 12,500 spaces and
# 84 days, with about two million sensor changes and a million scans. It checks every line.
import datetime
import http.server
import itertools
import json
import os
import subprocess
import threading
import time

AISLES, SPACES, DAYS, PAGE_SIZE = 125, 100, 84, 20_000
START = datetime.datetime(2027, 1, 1)
DATES = [(START + datetime.timedelta(days=day)).strftime("%Y-%m-%d") for day in range(DAYS + 1)]
NOW = f"{DATES[DAYS]}T00:00:00Z"

# Every aisle has these, among commuters who take their bikes home each night.
WRECK, RELABELED_WRECK, WIDE, BESIDE_WIDE, UNSCANNED, BROKEN = 10, 15, 20, 21, 30, 40
SEALED, UNCHECKED, TO_SEAL = 50, 60, 70
SCANNED_IN_BOTH = (24, 25)  # One wide wreck, whose second sensor loses it once.
STUCK = 35  # Its commuter is once found in the street.
RELABELED = (RELABELED_WRECK, *range(90, SPACES))  # These get a new sticker every day.
PLACES = [(f"{aisle}-{number}", number) for aisle in range(AISLES) for number in range(SPACES)]


def changes():
    def change(space, day, clock, state):
        return f'{{"space":"{space}","at":"{DATES[day]}T{clock}Z","state":"{state}"}}'

    for day in range(DAYS):
        for space, number in PLACES:
            if day == 0:
                yield change(space, day, "00:00:00", "empty")
            if number == BROKEN:
                yield change(space, day, "01:00:00", "offline")
            elif number in (WRECK, RELABELED_WRECK, WIDE, BESIDE_WIDE, UNSCANNED, STUCK, *SCANNED_IN_BOTH):
                if day >= 44:
                    yield change(space, day, "06:00:00", "occupied")
                    yield change(space, day, "09:00:00", "empty")
                    is_lost = number == SCANNED_IN_BOTH[1] and day == 74
                    yield change(space, day, "09:05:00" if is_lost else "09:00:20", "occupied")
            elif number in (SEALED, UNCHECKED):
                if day >= 44:
                    yield change(space, day, "06:00:00", "occupied")
                if day == 70:
                    yield change(space, day, "09:00:00", "offline")
                    yield change(space, day, "09:05:00", "occupied")
            elif number == TO_SEAL:
                if day == 74:
                    yield change(space, day, "06:00:00", "occupied")
            else:
                yield change(space, day, f"07:{number % 60:02}:00", "occupied")
                yield change(space, day, "18:00:00", "empty")


def scans():
    for day in range(DAYS):
        for space, number in PLACES:
            if number in (BESIDE_WIDE, UNSCANNED, BROKEN) or (number in (WRECK, WIDE) and day < 44):
                continue
            if (number in (RELABELED_WRECK, SEALED, UNCHECKED) and day < 44) or (number == TO_SEAL and day < 74):
                continue
            if number in (STUCK, *SCANNED_IN_BOTH) and day < 44:
                continue
            if number in SCANNED_IN_BOTH:
                sticker = f"NL-{space.split('-')[0]}-{SCANNED_IN_BOTH[0]}"
                yield f'{{"sticker":"{sticker}","space":"{space}","at":"{DATES[day]}T12:00:{number}Z"}}'
                continue
            if number == STUCK and day == 50:
                yield f'{{"sticker":"NL-{space}","space":"street","at":"{DATES[day]}T12:00:00Z"}}'
                continue

            seal = ""
            if number == SEALED and day == 44:
                seal = ',"seal_broken":true,"seal":"S1"'
            elif number == SEALED or (number == UNCHECKED and day == 44):
                seal = ',"seal":"S1"'
            elif number > TO_SEAL:  # These commuters get a new seal every day.
                seal = f',"seal_broken":true,"seal":"S{day}"'
            sticker = f'"sticker":"NL-{space}"'
            if number in RELABELED:
                sticker = f'"sticker":"NL-{space}/{day}","replaces":"NL-{space}/{day - 1}"'
            scan = f'{{{sticker},"space":"{space}","at":"{DATES[day]}T12:00:00Z"{seal}}}'
            yield scan
            if number == SEALED:  # Each of its scans is sent twice.
                yield scan


feeds = {"/changes": changes(), "/scans": scans()}
cursors = itertools.count()


class Servers(http.server.BaseHTTPRequestHandler):
    def do_GET(self):
        path = self.path.split("?")[0]
        if path == "/garage":
            aisles = [
                {"name": str(aisle), "racks": [[f"{aisle}-{number}" for number in range(SPACES)]]}
                for aisle in range(AISLES)
            ]
            body = json.dumps({"recorded_until": NOW, "aisles": aisles})
        else:
            items = list(itertools.islice(feeds[path], PAGE_SIZE))
            cursor = json.dumps(str(next(cursors)) if items else None)
            body = f'{{"items":[{",".join(items)}],"next":{cursor}}}'
        self.send_response(200)
        self.send_header("Content-Length", str(len(body)))
        self.end_headers()
        self.wfile.write(body.encode())

    def log_message(self, *_):
        pass


server = http.server.ThreadingHTTPServer(("127.0.0.1", int(os.environ["PORT"])), Servers)
threading.Thread(target=server.serve_forever, daemon=True).start()

url = f"http://127.0.0.1:{server.server_port}"
settings = {"SENSORS_URL": url, "SENSORS_TOKEN": "placeholder", "SCANS_URL": url, "SCANS_TOKEN": "placeholder"}
began = time.monotonic()
command = [os.environ["PROGRAM"], "--at", NOW, "--seal-after", "7"]
output = subprocess.check_output(command, env={**os.environ, **settings}, text=True)
print(f"took {time.monotonic() - began:.1f} s")

expected = [f"Walking list for {DATES[DAYS]} 00:00 UTC, with a limit of 28 days"]
for aisle in range(AISLES):
    expected += [
        f"Aisle {aisle}",
        f"{aisle}-10 OVERDUE NL-{aisle}-10 39d 12h to 39d 18h",
        f"{aisle}-15 OVERDUE NL-{aisle}-15/{DAYS - 1} 39d 12h to 39d 18h",
        f"{aisle}-20+{aisle}-21 OVERDUE NL-{aisle}-20 39d 12h to 39d 18h",
        f"{aisle}-24+{aisle}-25 doubtful NL-{aisle}-24 9d 11h to 39d 18h could have left while the sensor flickered",
        f"{aisle}-30 doubtful ? 0d 0h to 39d 18h no scan says which bike this is",
        f"{aisle}-35 doubtful NL-{aisle}-35 0d 0h to 33d 12h the sensor may be stuck",
        f"{aisle}-35 sensor stayed occupied when a bike came or left",
        f"{aisle}-40 sensor offline since 2027-01-01 01:00 UTC",
        f"{aisle}-50 OVERDUE NL-{aisle}-50 39d 12h to 39d 18h tag it if seal S1 is intact",
        f"{aisle}-60 CHECK NL-{aisle}-60 13d 12h to 39d 18h tag it if seal S1 is intact",
        f"{aisle}-70 seal NL-{aisle}-70 9d 12h to 9d 18h",
    ]
expected.append("500 overdue, 375 doubtful, 250 suspect sensors, 125 to check, 125 to seal")

lines = [" ".join(line.split()) for line in output.splitlines() if line]
for line, wanted in itertools.zip_longest(lines, expected):
    assert line == wanted, (line, wanted)
