#!/usr/bin/env python3
# Loses real packets on the way to a player, which a scene can't do. It needs Linux, and takes seven
# minutes:
#
#     stet build && slow/dead_link.py tmp/main
#
# Each case has a room of its own, and its time 0 is 110 seconds into bob's first turn.
import ctypes
import re
import socket
import struct
import subprocess
import sys
import time
from concurrent.futures import ThreadPoolExecutor

SO_ATTACH_FILTER, SO_DETACH_FILTER = 26, 27
WARNING = "Miss your next turn too and you'll lose your place.\n"
CUT_OFF = "bob is cut off. Their place is kept.\n"


class Client:
    def __init__(self, port):
        self.socket = socket.create_connection(("127.0.0.1", port))
        self.read_until("for the rules.\n")

    def send(self, line):
        self.socket.sendall(f"{line}\n".encode())

    def read_until(self, marker, seconds=10):
        self.socket.settimeout(seconds)
        text = ""
        while marker not in text:
            more = self.socket.recv(1 << 16)
            assert more, f"closed after: {text}"
            text += more.decode()
        return text

    def read_all(self):
        self.socket.settimeout(0.3)
        text = ""
        try:
            while more := self.socket.recv(1 << 16):
                text += more.decode()
        except TimeoutError:
            pass
        return text

    def ask(self, line):
        self.send(line)
        return self.read_all()

    # What has reached this machine, which stays unread.
    def peek(self):
        self.socket.settimeout(1)
        return self.socket.recv(1 << 24, socket.MSG_PEEK).decode()

    def lose_everything(self):
        drop = ctypes.create_string_buffer(struct.pack("HBBI", 6, 0, 0, 0))  # BPF's `ret 0`
        program = struct.pack("HP", 1, ctypes.addressof(drop))
        self.socket.setsockopt(socket.SOL_SOCKET, SO_ATTACH_FILTER, program)

    def recover(self):
        self.socket.setsockopt(socket.SOL_SOCKET, SO_DETACH_FILTER, 0)


class Show:
    def __init__(self, port, room):
        self.port, self.ann, self.bob = port, Client(port), Client(port)
        self.ann.ask(f"join ann {room}")
        self.back_line = re.search("back bob .*", self.bob.ask(f"join bob {room}"))[0]
        self.ann.ask("start")
        self.zero = self.hand_on() + 110
        self.wait_until(-1)
        self.bob.read_all()
        self.wait_until(0)

    def wait_until(self, seconds):
        time.sleep(max(self.zero + seconds - time.monotonic(), 0))

    # Returns when bob's turn began.
    def hand_on(self):
        pole = re.findall(r"\| ([A-L]) +\|", self.ann.ask("look"))[-1]
        now = time.monotonic()
        assert "Your plates now, bob!" in self.ann.ask(f"go {pole}")
        return now

    # Returns what ann has seen, up to just after the charge.
    def see_miss_at(self, seconds):
        self.wait_until(seconds - 1)
        before = self.ann.read_all()
        self.wait_until(seconds + 2)
        after = self.ann.read_all()
        assert "bob is charged" not in before and "bob is charged" in after, before + after
        return before + after

    def first_miss(self):
        self.see_miss_at(10)
        self.wait_until(15)
        self.hand_on()

    def expect_cut_off(self):
        screen = self.see_miss_at(135)
        assert screen.count(CUT_OFF) == 1 and "bob leaves." not in screen, screen
        self.wait_until(140)
        self.hand_on()

    def expect_welcome(self):
        self.wait_until(150)
        self.second = Client(self.port)
        welcome = self.second.ask(self.back_line)
        assert welcome.startswith("Welcome back, bob.\n") and WARNING in welcome, welcome

    def expect_put_out(self, seconds):
        screen = self.see_miss_at(seconds)
        assert "bob leaves.\n" in screen, screen
        assert Client(self.port).ask(self.back_line) == "No place is kept under that key.\n"


def comes_back(show):
    show.bob.lose_everything()
    show.first_miss()
    show.expect_cut_off()
    show.expect_welcome()
    show.expect_put_out(260)


def stays_away(show):
    show.bob.lose_everything()
    show.first_miss()
    show.expect_cut_off()
    assert "bob leaves." not in show.see_miss_at(260)
    show.wait_until(314)
    assert show.ann.read_all() == ""
    show.wait_until(317)
    assert show.ann.read_all().startswith("bob leaves.\n\nThe curtain falls.\nTake a bow, ann")


def is_warned_late(show):
    show.bob.lose_everything()
    show.first_miss()
    show.wait_until(30)
    show.bob.recover()
    show.expect_put_out(135)


def dies_once_warned(show):
    show.bob.read_until(WARNING, 15)
    show.bob.lose_everything()
    show.wait_until(15)
    show.hand_on()
    show.expect_put_out(135)


# Whether the warning gets past that many replies depends on the machine's socket buffers.
def stops_reading(helps, hangs_up):
    def case(show):
        show.bob.socket.sendall(b"help\n" * helps)
        show.first_miss()
        has_arrived = WARNING in show.bob.peek()
        if hangs_up:
            show.bob.socket.close()
        if has_arrived:
            return show.expect_put_out(135)
        show.expect_cut_off()
        show.expect_welcome()

    case.__name__ = f"stops_reading({helps}, hangs_up={hangs_up})"
    return case


def main():
    cases = [comes_back, stays_away, is_warned_late, dies_once_warned]
    cases += [stops_reading(n, hangs_up) for n in range(0, 301, 5) for hangs_up in (False, True)]
    server = subprocess.Popen([sys.argv[1], "--listen", "127.0.0.1:0"], stdout=subprocess.PIPE)
    try:
        port = int(server.stdout.readline().split(b":")[-1])
        with ThreadPoolExecutor(len(cases)) as pool:
            runs = [pool.submit(lambda i: cases[i](Show(port, f"r{i}")), i) for i in range(len(cases))]
    finally:
        server.terminate()
        server.wait()

    failures = [(case, run.exception()) for case, run in zip(cases, runs) if run.exception()]
    for case, why in failures:
        print(f"{case.__name__} failed: {why!r}")
    print(f"{len(cases) - len(failures)} of {len(cases)} cases passed")
    return 1 if failures else 0


sys.exit(main())
