#!/usr/bin/env python3
# Runs a command with stand-ins for the two servers, which stop when it ends. They answer each call
# with the file of that name in this folder, whatever period it asks for.
import http.server
import os
import pathlib
import subprocess
import sys
import threading

FOLDER = pathlib.Path(__file__).parent
REPLIES = {f"/{name}": FOLDER / f"{name}.json" for name in ("garage", "changes", "scans")}


class StandIns(http.server.BaseHTTPRequestHandler):
    def do_GET(self):
        reply = REPLIES.get(self.path.split("?")[0])
        if reply is None:
            self.send_error(404)
            return

        body = reply.read_bytes()
        self.send_response(200)
        self.send_header("Content-Type", "application/json")
        self.send_header("Content-Length", str(len(body)))
        self.end_headers()
        self.wfile.write(body)

    def log_message(self, *_):
        pass


if len(sys.argv) < 2:
    sys.exit("usage: with_stand_ins.py COMMAND [ARGUMENT...]")

server = http.server.ThreadingHTTPServer(("127.0.0.1", 0), StandIns)
threading.Thread(target=server.serve_forever, daemon=True).start()

url = f"http://127.0.0.1:{server.server_port}"
settings = {
    "SENSORS_URL": url,
    "SENSORS_TOKEN": "placeholder",
    "SCANS_URL": url,
    "SCANS_TOKEN": "placeholder",
}
sys.exit(subprocess.call(sys.argv[1:], env={**os.environ, **settings}))
