"""A mail server on loopback, and helpers for running the built program against it."""
import base64
import datetime
import email
import email.policy
import json
import os
import socketserver
import subprocess
import threading


class Session(socketserver.StreamRequestHandler):
    def say(self, line):
        self.connection.sendall(line.encode() + b"\r\n")

    def handle(self):
        server, is_secure = self.server, False
        self.say("220 ready")
        while line := self.rfile.readline():
            verb = line.split()[0].upper()
            if verb == b"EHLO":
                offer = "STARTTLS" if server.tls and not is_secure else "AUTH PLAIN"
                self.say(f"250-hello\r\n250 {offer}")
            elif verb == b"STARTTLS":
                self.say("220 go on")
                try:
                    self.connection = server.tls.wrap_socket(self.connection, server_side=True)
                except OSError:  # The client doesn't trust the certificate.
                    return
                self.rfile, is_secure = self.connection.makefile("rb"), True
            elif verb == b"AUTH":
                server.logins.append(base64.b64decode(line.split()[2]))
                self.say("235 welcome")
            elif verb == b"DATA":
                self.take_message()
            elif verb == b"QUIT":
                return
            else:
                self.say("250 ok")

    def take_message(self):
        self.say("354 go on")
        lines = []
        while (line := self.rfile.readline()) != b".\r\n":
            if not line:
                return
            lines.append(line.removeprefix(b"."))
        message = email.message_from_bytes(b"".join(lines), policy=email.policy.default)
        if self.server.refused_subject and self.server.refused_subject in message["Subject"]:
            return self.say("554 5.7.1 looks like spam")
        self.server.inbox.append(message)
        self.say("250 taken")


def start_server(tls=None):
    """The server stops when the script does."""
    server = socketserver.ThreadingTCPServer(("127.0.0.1", 0), Session)
    server.daemon_threads = True
    server.tls, server.inbox, server.logins, server.refused_subject = tls, [], [], None
    threading.Thread(target=server.serve_forever, daemon=True).start()
    os.environ["SMTP"] = f"localhost:{server.server_address[1]}"
    return server


def write_config():
    with open("chaser.json", "w") as file:
        json.dump({
            "title": "Marées",
            "editor": {"name": "Ed", "email": "ed@press.example"},
            "author": {"name": "Zoë", "email": "zoe@home.example"},
        }, file)


def chaser(*arguments, code=0):
    ran = subprocess.run([os.environ["PROGRAM"], *arguments], capture_output=True, text=True)
    assert ran.returncode == code, ran
    return ran.stdout + ran.stderr


def pass_days(days):
    """Moves the saved messages into the past, since the real clock can't be moved."""
    with open("chaser-data/book.json") as file:
        book = json.load(file)
    for chapter in book["chapters"]:
        for message in chapter["messages"]:
            sent_on = datetime.date.fromisoformat(message["sent_on"])
            message["sent_on"] = str(sent_on - datetime.timedelta(days))
    with open("chaser-data/book.json", "w") as file:
        json.dump(book, file)


def reply_to(message, text):
    reply = email.message.EmailMessage()
    reply["From"] = message["To"]
    reply["In-Reply-To"] = message["Message-ID"]
    quoted = "".join(f"> {line}\n" for line in message.get_content().splitlines())
    reply.set_content(f"{text}\n\n{quoted}")
    return reply
