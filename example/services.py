"""Stand-ins for the payment and message services, for a rehearsal.

    python3 example/services.py PORT

A payment ends up to three seconds after it's first asked about. It fails if its id ends in
"declined", and otherwise clears. Each message is printed. The services stop after ten minutes.
"""
import json
import random
import sys
import threading
import time
from http.server import BaseHTTPRequestHandler, ThreadingHTTPServer


class Services(ThreadingHTTPServer):
    request_queue_size = 512

    def __init__(self, port, on_letter):
        super().__init__(("127.0.0.1", port), Handler)
        self.on_letter = on_letter
        self.ends_at = {}
        threading.Thread(target=self.serve_forever, daemon=True).start()

    def status_of(self, gift):
        now = time.monotonic()
        if now < self.ends_at.setdefault(gift, now + random.uniform(-1, 3)):
            return "pending"
        return "failed" if gift.endswith("declined") else "cleared"

    def handle_error(self, request, address):
        # A worker that's killed leaves its connections broken.
        if not isinstance(sys.exc_info()[1], ConnectionError):
            super().handle_error(request, address)


class Handler(BaseHTTPRequestHandler):
    protocol_version = "HTTP/1.1"
    disable_nagle_algorithm = True

    def do_GET(self):
        self.reply({"status": self.server.status_of(self.path.rsplit("/", 1)[1])})

    def do_POST(self):
        size = int(self.headers["content-length"])
        body = self.rfile.read(size)
        if len(body) == size:
            self.server.on_letter(self.headers["idempotency-key"], json.loads(body))
            self.reply({})

    def reply(self, value):
        body = json.dumps(value).encode()
        self.send_response(200)
        self.send_header("content-length", len(body))
        self.end_headers()
        self.wfile.write(body)

    def log_message(self, *_):
        pass


if __name__ == "__main__":
    Services(int(sys.argv[1]), lambda _, letter: print("message:", json.dumps(letter), flush=True))
    time.sleep(600)
