#!/usr/bin/env python3
"""The password goes only over TLS, to a server whose certificate is trusted."""
import os
import ssl
import subprocess

from harness import chaser, start_server, write_config

write_config()
with open("queries.csv", "w") as file:
    file.write("chapter,number,query\n1,1,Source?\n")
chaser("load", "queries.csv")
os.environ["SMTP_LOGIN"] = "ed@press.example:secret@localhost"

plain = start_server()
assert "STARTTLS" in chaser("send", code=1)
assert not plain.logins and not plain.inbox

subprocess.run(
    "openssl req -x509 -newkey rsa:2048 -nodes -days 1 -keyout key.pem -out cert.pem"
    " -subj /CN=localhost -addext subjectAltName=DNS:localhost".split(),
    check=True, capture_output=True)
tls = ssl.SSLContext(ssl.PROTOCOL_TLS_SERVER)
tls.load_cert_chain("cert.pem", "key.pem")
secure = start_server(tls)
assert "certificate isn't trusted" in chaser("send", code=1)
assert not secure.logins and not secure.inbox

os.environ["SSL_CERT_FILE"] = os.path.abspath("cert.pem")
chaser("send")
assert secure.logins == [b"\0ed@press.example\0secret"] and len(secure.inbox) == 1
