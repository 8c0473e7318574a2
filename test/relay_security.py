#!/usr/bin/env python3
"""Tries TLS, signing in and a refused recipient against a real relay."""
import base64
import os
import ssl
import subprocess

import fake_relay

subprocess.run(
    """openssl req -x509 -newkey rsa:2048 -nodes -keyout key.pem -out cert.pem -days 2
    -subj /CN=localhost -addext subjectAltName=DNS:localhost
    -addext basicConstraints=critical,CA:FALSE""".split(),
    check=True, capture_output=True,
)
tls = ssl.SSLContext(ssl.PROTOCOL_TLS_SERVER)
tls.load_cert_chain("cert.pem", "key.pem")

with open("balances.csv", "w") as file:
    file.write("subsidiary,name,contact,opening\nA,A,gone@a.example,1\nB,B,bob@b.example,2\n")
with open("sweeps.csv", "w") as file:
    file.write("subsidiary,date,amount\n")

login = {"SMTP_USER": "ann", "SMTP_PASSWORD": "right"}
trusting = {**login, "SSL_CERT_FILE": os.path.abspath("cert.pem")}

# Both kinds of TLS work, and a refused recipient doesn't hold up the next one.
for security in ["starttls", "tls"]:
    result, relay = fake_relay.run(f"--security {security}", tls, security == "tls", trusting)
    assert result.returncode == 3, result
    assert result.stdout.startswith("unsent  A: the relay answered 550 no such\ufffd user\nmailed  B"), result
    assert [recipients for recipients, _ in relay.mails] == [["bob@b.example"]]
    assert relay.logins == [b"\0ann\0right"] * 2

# A wrong password is tried once, and isn't printed, though the relay's refusal quotes it.
result, relay = fake_relay.run(tls=tls, variables={**trusting, "SMTP_PASSWORD": "guess"})
assert result.returncode == 3 and "the relay answered 535" in result.stdout, result
assert (len(relay.logins), relay.mails) == (1, [])
assert base64.b64encode(relay.logins[0]).decode() not in result.stdout + result.stderr, result

# Neither the password nor a statement goes to a relay with no TLS, or with an unknown certificate.
for offered, reason in [(None, "doesn't offer TLS"), (tls, "TLS failed")]:
    result, relay = fake_relay.run(tls=offered, variables=login)
    assert result.returncode == 3 and reason in result.stdout, result
    assert (relay.connections, relay.logins, relay.mails) == (1, [], [])
