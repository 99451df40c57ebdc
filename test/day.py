#!/usr/bin/env python3
"""Runs the built program, $PROGRAM, on a day's log of 1.5 million probes, and checks what it saves."""
import fcntl
import os
import pty
import select
import struct
import subprocess
import termios
import time

SECONDS = 24 * 3600
BREAK = range(3600, 3720)  # The provider's line is down for two minutes, 23 hours before the end.
BLIPS = {3600 * hour + 1800 + second for hour in range(1, 24) for second in range(4)}  # and then hourly
SHARED = ["192.168.1.1", "198.51.100.1", "198.51.100.2"]
PATHS = [SHARED + [f"203.0.113.{10 * target + hop}" for hop in range(3)] for target in range(3)]


def write_log():
    with open("day.log", "w") as log:
        log.write("2027-01-07T00:00:00Z network provider 198.51.100.0/24\n")
        probe = 0
        for second in range(SECONDS):
            stamp = f"2027-01-07T{time.strftime('%H:%M:%S', time.gmtime(second))}Z"
            for target, path in enumerate(PATHS):
                for hop, address in enumerate(path, 1):
                    probe = (probe + 1) % 65536  # Ids wrap around, as they do in ICMP.
                    log.write(f"{stamp} sent {probe} target{target} {hop}\n")
                    if hop == 1 or not (second in BREAK or second in BLIPS):
                        log.write(f"{stamp} reply {probe} {address} {3 * hop}\n")


def wait_for(keyboard, text):
    output, deadline = b"", time.monotonic() + 60
    while text.encode() not in output:
        assert time.monotonic() < deadline, f"it didn't show {text}"
        if select.select([keyboard], [], [], 0.2)[0]:
            output = output[-200:] + os.read(keyboard, 1 << 16)
        else:
            os.write(keyboard, b"\x0c")  # Only changed cells are sent, so Ctrl-L asks for them all.


write_log()
keyboard, terminal = pty.openpty()
fcntl.ioctl(terminal, termios.TIOCSWINSZ, struct.pack("4H", 24, 100, 0, 0))
program = subprocess.Popen([os.environ["PROGRAM"], "day.log"], stdin=terminal, stdout=terminal)
os.close(terminal)
try:
    wait_for(keyboard, "1,555,200 sent = 1,552,020 answered + 3,180 lost + 0 waiting")
    os.write(keyboard, b"i")
    wait_for(keyboard, "01:00:00 to 01:01:59")
    with open("day.log", "a") as log:
        log.write("2027-01-08T00:00:07Z load idle\n")
    wait_for(keyboard, "00:00:07")
    os.write(keyboard, b"si" + b"[" * 24 + b"s" + b"fttsq")
    try:
        while os.read(keyboard, 1 << 16):
            pass
    except OSError:
        pass  # On Linux, this is how a read says that the program has closed the terminal.
    assert program.wait() == 0
finally:
    program.kill()

with open("incident-2027-01-07-010159.txt") as file:
    report = " ".join(file.read().split())
assert "There was an outage at the provider." in report, report
assert "from 198.51.100.1 (hop 2) on" in report, report
assert "2,160 sent = 360 answered + 1,800 lost" in report, report

with open("incident-2027-01-07-010159-2.txt") as file:
    report = " ".join(file.read().split())
assert report.startswith("Connection report toward target1,"), report
assert "720 sent = 120 answered + 600 lost" in report, report

with open("summary-2027-01-08-000007.txt") as file:
    summary = file.read()
assert "Total time in trouble: 3 min 32 s, in 24 incidents." in summary, summary
assert summary.count("(4 s)\nOutage at the provider.") == 23, summary
