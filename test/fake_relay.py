"""An SMTP relay on the loopback address, and a way to run the built program against it."""
import base64
import collections
import email
import email.policy
import socket
import socketserver
import threading

import program

# On one connection, counted from 1, the relay says these bytes in place of a reply, and hangs up.
Fault = collections.namedtuple("Fault", "connection stage last_words")


class Session(socketserver.BaseRequestHandler):
    def reply(self, text):
        self.request.sendall(text.encode() + b"\r\n")

    def answer(self, stage, usual):
        """Gives the usual reply, unless the relay's fault is at this stage of this connection."""
        fault = self.server.fault
        if fault and (fault.connection, fault.stage) == (self.number, stage):
            self.request.sendall(fault.last_words)
            self.request.shutdown(socket.SHUT_WR)
            self.lines.read()  # Closing with unread input could lose the last words.
            raise OSError("the relay hung up")
        self.reply(usual)

    def secure(self):
        self.request = self.server.tls.wrap_socket(self.request, server_side=True)
        self.lines = self.request.makefile("rb")

    def handle(self):
        self.server.connections += 1
        self.number = self.server.connections
        self.request.settimeout(30)
        try:
            self.converse()
        except OSError:
            pass  # The program hung up, as it does on a certificate that it doesn't trust.
        finally:
            self.request.close()

    def converse(self):
        relay = self.server
        self.lines = self.request.makefile("rb")
        if relay.implicit_tls:
            self.secure()
        self.answer("greeting", "220 ready")
        recipients = []
        while line := self.lines.readline().decode().strip():
            verb = line.split()[0]
            if verb == "EHLO":
                self.answer(verb, "250-hello\r\n" + ("250-STARTTLS\r\n" if relay.tls else "") + "250 AUTH PLAIN")
            elif verb == "STARTTLS":
                self.reply("220 go on")
                self.secure()
            elif verb == "AUTH":
                relay.logins.append(base64.b64decode(line.split()[2]))
                self.reply("235 ok" if relay.logins[-1] == b"\0ann\0right" else f"535 wrong password: {line}")
            elif verb == "RCPT":
                recipients.append(line[line.index("<") + 1 : line.index(">")])
                self.answer(verb, "550 no such\x1b user" if recipients[-1].startswith("gone@") else "250 ok")
            elif verb == "DATA":
                self.answer(verb, "354 go on")
                relay.mails.append((recipients, self.read_message()))
                self.answer("end", "250 queued")
            else:
                self.answer(verb, "250 ok")

    def read_message(self):
        message = []
        for line in self.lines:
            if line == b".\r\n":
                return email.message_from_bytes(b"".join(message), policy=email.policy.default)
            message.append(line.removeprefix(b"."))
        raise OSError("the message broke off")


def run(options="", tls=None, implicit_tls=False, variables={}, fault=None, **parts):
    """Does `program.run` against a new relay, and returns its result and the relay."""
    with socketserver.ThreadingTCPServer(("127.0.0.1", 0), Session) as relay:
        relay.tls, relay.implicit_tls, relay.fault = tls, implicit_tls, fault
        relay.connections, relay.logins, relay.mails = 0, [], []
        threading.Thread(target=relay.serve_forever, args=[0.05], daemon=True).start()
        result = program.run(options, variables, port=relay.server_address[1], **parts)
        relay.shutdown()
    return result, relay
