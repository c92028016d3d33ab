#!/usr/bin/env python3
"""Runs the built program, $PROGRAM, against a small SMTP relay on the loopback address."""
import base64
import contextlib
import email
import email.policy
import mailbox
import os
import signal
import socket
import ssl
import subprocess
import threading


def parse(message):
    return email.message_from_bytes(message, policy=email.policy.default)


def text_of(mail):
    return mail.get_content().replace("\r\n", "\n")


class Relay:
    """A recipient's name says how it's treated: `unknown` is refused, `busy` is put off once, and
    the connection is cut before the mail for `cut` is confirmed. Mail for `outsider` needs a login.
    `on_step` is called with the name of each step, before the relay answers it."""

    def __init__(self, tls=None, on_step=lambda step: None, sender_reply="250 ok"):
        self.tls, self.mails, self.attempts, self.logins = tls, [], [], []
        self.lines, self.on_step, self.sender_reply = [], on_step, sender_reply
        self.listener = socket.create_server(("127.0.0.1", 0))
        self.address = f"localhost:{self.listener.getsockname()[1]}"
        threading.Thread(target=self.serve, daemon=True).start()

    def serve(self):
        while True:
            with contextlib.suppress(ConnectionError):  # The program was killed.
                self.talk(self.listener.accept()[0])

    def talk(self, connection):
        def say(text):
            connection.sendall(text.encode() + b"\r\n")

        lines = connection.makefile("rb")
        self.on_step("connect")
        say("220 ready")
        while line := lines.readline().decode().strip():
            verb = line.split()[0]
            self.on_step(verb)
            if verb == "EHLO":
                say("250-hello\r\n250-STARTTLS\r\n250 AUTH PLAIN" if self.tls else "250 hello")
            elif verb == "STARTTLS":
                say("220 go on")
                connection = self.tls.wrap_socket(connection, server_side=True)
                lines = connection.makefile("rb")
            elif verb == "AUTH":
                self.logins.append(base64.b64decode(line.split()[2]))
                say("235 welcome" if self.logins[-1] == b"\0noc\0right" else "535 no")
            elif verb == "MAIL":
                say(self.sender_reply)
            elif verb == "RCPT":
                name = line.split("<")[1].split("@")[0]
                self.attempts.append(name)
                if name == "unknown":
                    say("550 5.1.1 no such user")
                elif name == "outsider":
                    say("530 5.7.0 authentication required")
                elif name == "busy" and self.attempts.count(name) == 1:
                    say("451 4.3.0 try later")
                else:
                    say("250 ok")
            elif verb == "DATA":
                say("354 go on")
                parts = []
                while (part := lines.readline()) not in (b".\r\n", b""):
                    parts.append(part)
                if not part:
                    break  # A mail that lacks its final dot isn't delivered.
                self.lines += parts
                self.mails.append(parse(b"".join(part.removeprefix(b".") for part in parts)))
                self.on_step("final dot")
                if name == "cut":
                    break
                say("250 queued")
            elif verb == "QUIT":
                break
            else:
                say("250 ok")
        lines.close()
        connection.close()

    def recipients(self):
        return [mail["To"].split("@")[0] for mail in self.mails]


def command_for(rows, *arguments):
    with open("roster.csv", "w", encoding="utf-8") as roster:
        roster.write("node,email\n" + "".join(f"{node},{name}@x.example\n" for node, name in rows))
    command = [os.environ["PROGRAM"], "--roster", "roster.csv", "--from", "noc@x.example"]
    return [*command, "--now", "2027-01-06T23:00:00Z", *arguments]


def run(names, *options, **settings):
    command = command_for([("N1", name) for name in names], *options, "day.log")
    return subprocess.run(command, env=settings, capture_output=True, text=True, timeout=120)


def one_failure_costs_only_its_own_mail():
    relay = Relay()
    result = run(["unknown", "cut", "busy", "ann"], "--no-tls", SMTP=relay.address)
    assert result.returncode == 3, result
    assert result.stdout == "sent to busy@x.example\nsent to ann@x.example\n", result
    refused, cut = result.stderr.splitlines()
    assert refused.endswith("not sent to unknown@x.example: the relay said 550 5.1.1 no such user")
    assert "may or may not have been sent to cut@x.example" in cut, result
    assert relay.attempts == ["unknown", "cut", "busy", "busy", "ann"], relay.attempts
    assert relay.recipients() == ["cut", "busy", "ann"]
    assert "00:1a:2b:3c:4d:5e  31/32  for 15h 00m  lost 17" in relay.mails[-1].get_content()


def the_summary_is_tried_and_reported_like_a_digest():
    def run_with(technician, supervisor):
        relay = Relay()
        option = f"--supervisor={supervisor}@x.example"
        return relay, run([technician], "--no-tls", option, SMTP=relay.address)

    relay, result = run_with("unknown", "busy")
    assert result.returncode == 3 and result.stdout == "sent summary to busy@x.example\n", result
    assert relay.attempts == ["unknown", "busy", "busy"], relay.attempts
    (summary,) = relay.mails
    assert summary["From"] == "noc@x.example" and summary["Auto-Submitted"] == "auto-generated"
    assert text_of(summary).endswith("\n\nNode N1: 1 reduced, 0 offline, of 1 modem in the logs\n")

    for name, report in [("unknown", "not sent"), ("cut", "may or may not have been sent")]:
        relay, result = run_with("ann", name)
        assert result.returncode == 3 and result.stdout == "sent to ann@x.example\n", result
        assert result.stderr.startswith(f"partial-digest: {report} to {name}@x.example: "), result
        assert relay.attempts == ["ann", name], relay.attempts


def a_recipient_who_needs_a_login_does_not_stop_the_others():
    relay = Relay()
    result = run(["ann", "outsider", "cy"], "--no-tls", SMTP=relay.address)
    assert result.returncode == 3 and relay.recipients() == ["ann", "cy"], result
    assert result.stderr == (
        "partial-digest: not sent to outsider@x.example: "
        "the relay said 530 5.7.0 authentication required\n"
    ), result
    assert relay.attempts == ["ann", "outsider", "cy"], relay.attempts


def a_relay_that_needs_a_login_for_any_mail_is_asked_once():
    steps = []
    relay = Relay(on_step=steps.append, sender_reply="530 5.7.0 authentication required")
    result = run(["ann", "bo"], "--no-tls", SMTP=relay.address)
    assert result.returncode == 3 and result.stderr.count("not sent to") == 2, result
    assert steps.count("connect") == 1, steps


def tls_is_required_unless_turned_off():
    relay = Relay()
    result = run(["ann"], SMTP=relay.address)
    assert result.returncode == 3 and relay.attempts == [], result
    assert "the relay doesn't offer TLS" in result.stderr, result


def a_login_is_sent_over_tls():
    subprocess.run(
        "openssl req -x509 -newkey rsa:2048 -nodes -days 1 -keyout key.pem -out cert.pem"
        " -subj /CN=localhost -addext subjectAltName=DNS:localhost"
        " -addext basicConstraints=CA:FALSE".split(),
        check=True,
        capture_output=True,
    )
    tls = ssl.SSLContext(ssl.PROTOCOL_TLS_SERVER)
    tls.load_cert_chain("cert.pem", "key.pem")
    relay = Relay(tls)
    settings = {"SMTP": relay.address, "SSL_CERT_FILE": os.path.abspath("cert.pem")}

    result = run(["ann", "bo"], SMTP_LOGIN="noc:wrong@localhost", **settings)
    assert result.returncode == 3 and result.stderr.count("not sent to") == 2, result
    assert len(relay.logins) == 1 and "wrong" not in result.stderr, (relay.logins, result)
    assert "signing in to the relay failed" in result.stderr, result

    result = run(["ann", "bo"], SMTP_LOGIN="noc:right@localhost", **settings)
    assert result.returncode == 0 and relay.recipients() == ["ann", "bo"], result


def a_sent_mail_says_what_the_dry_run_says():
    # One name looks as if it's encoded already, and one wraps into lines that begin with a dot.
    names = ["Łódź-北-🛰", "=C3=A9", "." * 1200]
    rows = [(node, f"t{index}") for index, node in enumerate(names)] + [("Storm", "ann")]
    modems = [(node, 400) for node in names] + [("Storm", 1 + at % 31) for at in range(20_000)]
    listings = {node: [] for node, _ in rows}
    with open("odd.log", "w", encoding="utf-8") as log:
        for mac, (node, lost) in enumerate(modems):
            address, channels = mac.to_bytes(6, "big").hex(":"), [str(n) for n in range(lost)]
            counts = f"1/{lost + 1}"
            log.write(f"2027-01-06T08:00:00Z {node} {address} {counts} lost {','.join(channels)}\n")
            listings[node].append(f"  {address}  {counts}  for 15h 00m  lost {', '.join(channels)}")

    relay = Relay()
    for options in (["--dry-run", "out.mbox"], ["--no-tls"]):
        command = command_for(rows, *options, "odd.log")
        result = subprocess.run(
            command, env={"SMTP": relay.address}, capture_output=True, timeout=120
        )
        assert result.returncode == 0, result

    box = mailbox.mbox("out.mbox")
    saved = [parse(box.get_bytes(key)) for key in box.keys()]
    assert len(saved) == len(relay.mails) == len(rows)
    for (node, name), dry, sent in zip(rows, saved, relay.mails):
        assert dry["To"] == sent["To"] == f"{name}@x.example" and dry["Subject"] == sent["Subject"]
        assert text_of(dry) == text_of(sent), (name, text_of(dry)[:500], text_of(sent)[:500])
        heading, *listed = text_of(sent).splitlines()[2:]
        assert heading.startswith(f"Node {node}: {len(listings[node])} reduced"), heading
        assert listed == listings[node], name

    # This relay doesn't offer 8BITMIME, and SMTP limits a line to 1,000 bytes.
    assert all(line.isascii() and len(line) <= 1000 for line in relay.lines)
    assert any(line.startswith(b"..") for line in relay.lines), "no line needed its dot doubled"


def a_killed_run_has_printed_who_was_mailed(step, stop_signal):
    """Stops the program at one step of its second mail. Its output is a pipe, which is buffered."""
    steps, started = [], threading.Event()

    def stop_at_step(reached):
        steps.append(reached)
        if reached == step and steps.count(step) == 2:
            started.wait(120)
            program.send_signal(stop_signal)
            program.wait(120)

    relay = Relay(on_step=stop_at_step)
    command = command_for([("N1", name) for name in ["ann", "bo", "cy"]], "--no-tls", "day.log")
    with subprocess.Popen(command, env={"SMTP": relay.address}, stdout=subprocess.PIPE) as program:
        started.set()
        printed = program.stdout.read()

    assert program.returncode == -stop_signal, (step, program.returncode)
    assert printed == b"sent to ann@x.example\n", (step, printed)
    assert relay.recipients() == (["ann", "bo"] if step == "final dot" else ["ann"]), step
    assert all(text_of(mail).endswith("lost 17\n") for mail in relay.mails), step


def a_closed_output_pipe_ends_the_run():
    relay = Relay()
    command = command_for([("N1", "ann"), ("N1", "bo")], "--no-tls", "day.log")
    reader, writer = os.pipe()
    os.close(reader)
    result = subprocess.run(command, env={"SMTP": relay.address}, stdout=writer, timeout=120)
    os.close(writer)
    assert result.returncode == -signal.SIGPIPE, result  # A shell shows this as 141.
    assert relay.recipients() == ["ann"]


with open("day.log", "w") as log:
    log.write("2027-01-06T08:00:00Z N1 00:1a:2b:3c:4d:5e 31/32 lost 17\n")
one_failure_costs_only_its_own_mail()
the_summary_is_tried_and_reported_like_a_digest()
a_recipient_who_needs_a_login_does_not_stop_the_others()
a_relay_that_needs_a_login_for_any_mail_is_asked_once()
tls_is_required_unless_turned_off()
a_login_is_sent_over_tls()
a_sent_mail_says_what_the_dry_run_says()
a_closed_output_pipe_ends_the_run()
for step in ["connect", "EHLO", "MAIL", "RCPT", "DATA", "final dot"]:
    for stop_signal in [signal.SIGKILL, signal.SIGTERM]:
        a_killed_run_has_printed_who_was_mailed(step, stop_signal)
