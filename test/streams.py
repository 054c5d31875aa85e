#!/usr/bin/env python3
"""Runs the built program with real files, pipes and links as its outputs."""
import contextlib
import fcntl
import itertools
import os
import socket
import subprocess
import termios
import tty
from concurrent.futures import ThreadPoolExecutor

PROGRAM = os.environ["PROGRAM"]
HUNT = ["--hunt", "hunt.txt"]
KINDS = ["file", "pipe", "named pipe", "socket", "terminal"]
LINK_NUMBERS = itertools.count()
REFUSAL = (
    b"stereogram: a hunt's PDF can't go to standard output, since its key does (see --help)\n"
)


def read(path):
    with open(path, "rb") as file:
        return file.read()


class Sink:
    """Somewhere to write to, by the descriptor `fd` or by `path`, if it has one."""

    def __init__(self, kind, path):
        self.kind, self.path = kind, path
        if kind == "file":
            self.fd = os.open(path, os.O_WRONLY | os.O_CREAT)
            return
        if kind == "named pipe":
            os.mkfifo(path)
            source, self.fd = os.open(path, os.O_RDONLY | os.O_NONBLOCK), os.open(path, os.O_WRONLY)
            os.set_blocking(source, True)
        elif kind == "terminal":
            source, self.fd = os.openpty()
            tty.setraw(self.fd)
            self.path = os.ttyname(self.fd)
        else:
            ends = os.pipe() if kind == "pipe" else [end.detach() for end in socket.socketpair()]
            (source, self.fd), self.path = ends, None
        self.draining = ThreadPoolExecutor(1).submit(drain, source)

    def close(self):
        """Returns all that arrived."""
        os.close(self.fd)
        arrived = read(self.path) if self.kind == "file" else self.draining.result()
        if self.kind in ("file", "named pipe"):
            os.remove(self.path)
        return arrived


def drain(source):
    arrived = b""

    # A terminal ends with an error.
    with contextlib.suppress(OSError):
        while chunk := os.read(source, 65536):
            arrived += chunk
    os.close(source)
    return arrived


def run(arguments, out, printed, other):
    """Prints to one sink, which is its own terminal if it's one, and has the other's descriptor."""
    def take_terminal():
        os.setsid()
        fcntl.ioctl(1, termios.TIOCSCTTY, 0)

    ended = subprocess.run(
        [PROGRAM, *arguments, "--dpi", "50", "-o", out],
        stdout=printed.fd,
        stderr=subprocess.PIPE,
        pass_fds=[other.fd],
        preexec_fn=take_terminal if printed.kind == "terminal" else None,
    )
    return ended.returncode, ended.stderr


def link(target, make=os.symlink):
    path = f"link{next(LINK_NUMBERS)}"
    make(target, path)
    return path


def names_of_standard_output(sink):
    names = ["/dev/stdout", "//dev/stdout", "/dev/./fd/1", f"/dev/fd/{sink.fd}"]
    if os.path.exists("/proc/self"):
        names += ["/proc/self/fd/1", f"/proc/{os.getpid()}/fd/{sink.fd}"]
    if sink.path:
        names += [sink.path, os.path.abspath(sink.path)]
    if sink.kind in ("file", "named pipe"):
        names += [link(sink.path, os.link)]
    if sink.kind == "terminal":
        names += ["/dev/tty"]
    links = [link(name) for name in names]
    return names + links + [link(name) for name in links]


def check_nothing_is_written_where_both_would_go():
    missed = []
    for kind in KINDS:
        sink = Sink(kind, "both")
        for out in ["-", *names_of_standard_output(sink)]:
            if run(HUNT, out, sink, sink) != (2, REFUSAL):
                missed.append((kind, out))
        if sink.close():
            missed.append((kind, "was written to"))
    assert not missed, missed


def check_each_arrives_whole_where_they_go_apart():
    key = subprocess.check_output([PROGRAM, *HUNT, "--dpi", "50", "-o", "alone.pdf"])
    for key_kind in KINDS:
        # The system can't open a socket by a name.
        for pdf_kind in set(KINDS) - {"socket"}:
            printed, saved = Sink(key_kind, "key"), Sink(pdf_kind, "pdf")
            ended = run(HUNT, saved.path or f"/dev/fd/{saved.fd}", printed, saved)
            arrived = printed.close(), saved.close()
            assert ended == (0, b"") and arrived == (key, read("alone.pdf")), (key_kind, pdf_kind)


def check_both_may_be_thrown_away():
    subprocess.run([PROGRAM, *HUNT, "-o", os.devnull], stdout=subprocess.DEVNULL, check=True)


def check_a_single_clue_can_go_to_standard_output():
    subprocess.run([PROGRAM, "oak", "--dpi", "50", "-o", "alone.png"], check=True)
    for kind in ["file", "pipe"]:
        for out in ["-", "/dev/stdout", link("/dev/stdout")]:
            sink = Sink(kind, "printed")
            ended = run(["oak"], out, sink, sink)
            assert (ended, sink.close()) == ((0, b""), read("alone.png")), (kind, out)


def check_the_key_stays_out_of_the_players_pdf():
    os.symlink("/dev/stdout", "out.pdf")
    for rest in [
        "out.pdf > players.pdf",
        "/dev/fd/3 > players.pdf 3>&1",
        "//dev/stdout | cat > players.pdf",
        "players.pdf > players.pdf",
    ]:
        command = f'"$PROGRAM" --hunt hunt.txt -o {rest}'
        ended = subprocess.run(["bash", "-o", "pipefail", "-c", command], capture_output=True)
        assert (ended.returncode, ended.stderr) == (2, REFUSAL), rest
        assert read("players.pdf") == b"", rest


with open("hunt.txt", "w") as hunt:
    hunt.write("Under the old oak\n@ the oak by the pond\n")

check_each_arrives_whole_where_they_go_apart()
check_both_may_be_thrown_away()
check_a_single_clue_can_go_to_standard_output()
check_nothing_is_written_where_both_would_go()
check_the_key_stays_out_of_the_players_pdf()
