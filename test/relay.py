"""A mail relay on this machine, for the scripts in this folder."""
import collections
import email
import email.policy
import itertools
import re
import socketserver
import threading
import time

Mail = collections.namedtuple("Mail", "subject text")


class Session(socketserver.StreamRequestHandler):
    def say(self, answer):
        self.wfile.write(f"{answer}\r\n".encode())

    def handle(self):
        self.say("220 relay")
        for line in self.rfile:
            if found := re.match(rb"RCPT TO:<(.*)>", line):
                address = found[1].decode()
                self.say(self.server.answers.get(address, "250 ok"))
            elif line.startswith(b"DATA"):
                self.say("354 go on")
                lines = iter(self.rfile.readline, b"")
                data = b"".join(itertools.takewhile(lambda it: it != b".\r\n", lines))
                mail = email.message_from_bytes(data, policy=email.policy.default)
                text = mail.get_content().replace("\r\n", "\n")
                self.server.taken.append((address, Mail(mail["subject"], text)))
                self.say("250 ok")
            else:
                self.say("221 bye" if line.startswith(b"QUIT") else "250 ok")


class Relay(socketserver.ThreadingTCPServer):
    """Takes every mail, but those to an address in `answers`."""

    daemon_threads = True

    def __init__(self, answers):
        super().__init__(("127.0.0.1", 0), Session)
        self.answers, self.taken = answers, []
        self.settings = {
            "SMTP": f"127.0.0.1:{self.server_address[1]}",
            "MAIL_FROM": "app@example.com",
            "SITE_URL": "https://app.example",
        }
        threading.Thread(target=self.serve_forever, daemon=True).start()

    def mails_to(self, address, count):
        """Waits until there are at least `count`, and returns them."""
        for _ in range(600):
            mails = [mail for to, mail in self.taken if to == address]
            if len(mails) >= count:
                return mails
            time.sleep(0.1)
        raise SystemExit(f"{address} got {len(mails)} mails, and not {count}")
