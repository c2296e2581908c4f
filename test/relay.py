"""A mail relay on the loopback address, and a way to run the built program against it."""
import csv
import email
import email.policy
import io
import os
import socketserver
import subprocess
import threading


class Session(socketserver.StreamRequestHandler):
    def handle(self):
        self.wfile.write(b"220 relay\r\n")
        for command in self.rfile:
            if command.startswith(b"DATA"):
                self.wfile.write(b"354 go on\r\n")
                lines = []
                for line in self.rfile:
                    if line == b".\r\n":
                        self.server.mails.append(b"".join(lines))
                        break
                    lines.append(line.removeprefix(b"."))
            if command.startswith(b"QUIT"):
                return
            self.wfile.write(b"250 ok\r\n")


def run(*arguments, stdout=subprocess.PIPE, **variables):
    """Runs the program on day.csv, and returns how it ended and the mails that arrived."""
    with socketserver.TCPServer(("127.0.0.1", 0), Session) as server:
        server.mails = []
        threading.Thread(target=server.serve_forever, args=(0.01,), daemon=True).start()
        ended = subprocess.run(
            [os.environ["PROGRAM"], "day.csv", "--to", "lead@plant.example",
             "--from", "qe@plant.example", *arguments],
            env={"PATH": os.environ["PATH"], "SMTP": "%s:%d" % server.server_address, **variables},
            stdin=subprocess.DEVNULL, stdout=stdout, stderr=subprocess.PIPE, text=True,
            timeout=120)
        server.shutdown()
    return ended, [email.message_from_bytes(raw, policy=email.policy.default) for raw in server.mails]


def body(mail):
    return mail.get_body(("plain",)).get_content().replace("\r\n", "\n")


def sheets(mail):
    """Returns the rows of each attachment, by its name."""
    return {
        part.get_filename(): list(csv.reader(io.StringIO(
            part.get_payload(decode=True).decode("utf-8-sig"), newline="")))
        for part in mail.iter_attachments()
    }
