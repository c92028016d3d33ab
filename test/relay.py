#!/usr/bin/env python3
"""Runs the built program, $PROGRAM, against a small SMTP relay on the loopback address."""
import base64
import email
import email.policy
import os
import socket
import ssl
import subprocess
import threading


class Relay:
    """A recipient's name says how it's treated: `unknown` is refused, `busy` is put off once, and
    the connection is cut before the mail for `cut` is confirmed."""

    def __init__(self, tls=None):
        self.tls, self.mails, self.attempts, self.logins = tls, [], [], []
        self.listener = socket.create_server(("127.0.0.1", 0))
        self.address = f"localhost:{self.listener.getsockname()[1]}"
        threading.Thread(target=self.serve, daemon=True).start()

    def serve(self):
        while True:
            self.talk(self.listener.accept()[0])

    def talk(self, connection):
        def say(text):
            connection.sendall(text.encode() + b"\r\n")

        lines = connection.makefile("rb")
        say("220 ready")
        while line := lines.readline().decode().strip():
            verb = line.split()[0]
            if verb == "EHLO":
                say("250-hello\r\n250-STARTTLS\r\n250 AUTH PLAIN" if self.tls else "250 hello")
            elif verb == "STARTTLS":
                say("220 go on")
                connection = self.tls.wrap_socket(connection, server_side=True)
                lines = connection.makefile("rb")
            elif verb == "AUTH":
                self.logins.append(base64.b64decode(line.split()[2]))
                say("235 welcome" if self.logins[-1] == b"\0noc\0right" else "535 no")
            elif verb == "RCPT":
                name = line.split("<")[1].split("@")[0]
                self.attempts.append(name)
                if name == "unknown":
                    say("550 5.1.1 no such user")
                elif name == "busy" and self.attempts.count(name) == 1:
                    say("451 4.3.0 try later")
                else:
                    say("250 ok")
            elif verb == "DATA":
                say("354 go on")
                data = b""
                while (part := lines.readline()) not in (b".\r\n", b""):
                    data += part
                self.mails.append(email.message_from_bytes(data, policy=email.policy.default))
                if name == "cut":
                    break
                say("250 queued")
            elif verb == "QUIT":
                break
            else:
                say("250 ok")
        lines.close()
        connection.close()

    def recipients(self):
        return [mail["To"].split("@")[0] for mail in self.mails]


def run(names, *options, **settings):
    with open("roster.csv", "w") as roster:
        roster.write("node,email\n" + "".join(f"N1,{name}@x.example\n" for name in names))
    command = [os.environ["PROGRAM"], "--roster", "roster.csv", "--from", "noc@x.example"]
    command += ["--now", "2027-01-06T23:00:00Z", *options, "day.log"]
    return subprocess.run(command, env=settings, capture_output=True, text=True, timeout=120)


def one_failure_costs_only_its_own_mail():
    relay = Relay()
    result = run(["unknown", "cut", "busy", "ann"], "--no-tls", SMTP=relay.address)
    assert result.returncode == 3, result
    assert result.stdout == "sent to busy@x.example\nsent to ann@x.example\n", result
    refused, cut = result.stderr.splitlines()
    assert refused.endswith("not sent to unknown@x.example: the relay said 550 5.1.1 no such user")
    assert "may or may not have been sent to cut@x.example" in cut, result
    assert relay.attempts == ["unknown", "cut", "busy", "busy", "ann"], relay.attempts
    assert relay.recipients() == ["cut", "busy", "ann"]
    assert "00:1a:2b:3c:4d:5e  31/32  for 15h 00m  lost 17" in relay.mails[-1].get_content()


def tls_is_required_unless_turned_off():
    relay = Relay()
    result = run(["ann"], SMTP=relay.address)
    assert result.returncode == 3 and relay.attempts == [], result
    assert "the relay doesn't offer TLS" in result.stderr, result


def a_login_is_sent_over_tls():
    subprocess.run(
        "openssl req -x509 -newkey rsa:2048 -nodes -days 1 -keyout key.pem -out cert.pem"
        " -subj /CN=localhost -addext subjectAltName=DNS:localhost"
        " -addext basicConstraints=CA:FALSE".split(),
        check=True,
        capture_output=True,
    )
    tls = ssl.SSLContext(ssl.PROTOCOL_TLS_SERVER)
    tls.load_cert_chain("cert.pem", "key.pem")
    relay = Relay(tls)
    settings = {"SMTP": relay.address, "SSL_CERT_FILE": os.path.abspath("cert.pem")}

    result = run(["ann", "bo"], SMTP_LOGIN="noc:wrong@localhost", **settings)
    assert result.returncode == 3 and result.stderr.count("not sent to") == 2, result
    assert len(relay.logins) == 3 and "wrong" not in result.stderr, (relay.logins, result)
    assert "signing in to the relay failed" in result.stderr, result

    result = run(["ann", "bo"], SMTP_LOGIN="noc:right@localhost", **settings)
    assert result.returncode == 0 and relay.recipients() == ["ann", "bo"], result


with open("day.log", "w") as log:
    log.write("2027-01-06T08:00:00Z N1 00:1a:2b:3c:4d:5e 31/32 lost 17\n")
one_failure_costs_only_its_own_mail()
tls_is_required_unless_turned_off()
a_login_is_sent_over_tls()
