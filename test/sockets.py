#!/usr/bin/env python3
"""Runs the built program, $PROGRAM, against detectors on real sockets, written from README.md."""
import csv
import os
import signal
import socket
import subprocess
import threading
from contextlib import suppress

TIME_LIMIT = 120


class Detector:
    """Answers at once, with 10% dead time, a background of 10 cps and a net rate of 90 cps."""

    def __init__(self, dies=False, stalls=False, waits_for=None):
        self.dies, self.stalls, self.waits_for = dies, stalls, waits_for
        self.has_sample = threading.Event()
        self.commands = []
        self.listener = socket.create_server(("127.0.0.1", 0))
        self.port = self.listener.getsockname()[1]
        threading.Thread(target=self.serve, daemon=True).start()

    def serve(self):
        while True:
            connection, _ = self.listener.accept()
            # A run that's being stopped resets the connection instead of closing it.
            with connection, connection.makefile() as lines, suppress(ConnectionResetError):
                for line in lines:
                    reply = self.answer(*line.rstrip("\n").split(" ", 3))
                    connection.sendall(reply.encode())
                    if reply and not reply.endswith("\n"):
                        break

    def answer(self, number, command, seconds="0", _name=None):
        self.commands.append(command)
        if command == "CLEAR":
            return f"{number} EMPTY\n"
        if self.waits_for:
            self.waits_for.has_sample.wait(TIME_LIMIT)
        if command == "SAMPLE":
            self.has_sample.set()
            if self.dies:
                return f"{number} DONE 27 27"
            if self.stalls:
                return ""
        rate = 100 if command == "SAMPLE" else 10
        return f"{number} DONE {int(seconds) * 0.9:.1f} {int(seconds) * rate * 9 // 10}\n"


def start(detectors, sample_count, log, options=(), stdout=subprocess.PIPE, stderr=subprocess.PIPE):
    with open("samples.csv", "w") as file:
        file.write("name,target_percent,cap_seconds\n")
        file.writelines(f"vial {n},1,3600\n" for n in range(sample_count))
    with open("detectors.csv", "w") as file:
        file.write("name,background_cps,address\n")
        file.writelines(f"D{n},10,127.0.0.1:{each.port}\n" for n, each in enumerate(detectors))
    command = [os.environ["PROGRAM"], "samples.csv", "detectors.csv", "--log", log, *options]
    return subprocess.Popen(command, stdout=stdout, stderr=stderr, text=True)


def finish(process):
    try:
        return process.communicate(timeout=TIME_LIMIT)[0]
    finally:
        process.kill()


def test_a_detector_that_dies_in_every_reply(may_rest):
    broken = Detector(dies=True)
    detectors = [broken, Detector(waits_for=broken), Detector(waits_for=broken)]
    process = start(detectors, 48, "a.csv", [] if may_rest else ["--rests", "0"])
    report = finish(process)
    assert process.returncode == (0 if may_rest else 1), report
    assert ("Out of service: D0\n" in report) != may_rest, report

    results = [line.split() for line in report.splitlines() if line.startswith("vial")]
    assert len(results) == 48, report
    assert all(row[2] == "90.00" and row[-1] == "target" for row in results), report

    with open("a.csv") as file:
        outcomes = [row["outcome"] for row in csv.DictReader(file)]
    aborted = broken.commands.count("SAMPLE")
    assert aborted > 0 and outcomes.count("aborted") == aborted
    totals = f"{len(outcomes)} started, {outcomes.count('recorded')} recorded, {aborted} aborted"
    assert totals in report, report


def test_a_signal_in_the_middle_of_a_count():
    detector = Detector(stalls=True)
    process = start([detector], 2, "b.csv")
    detector.has_sample.wait(TIME_LIMIT)
    process.send_signal(signal.SIGTERM)
    report = finish(process)
    assert process.returncode == -signal.SIGTERM, process.returncode
    assert "2 started, 1 recorded, 1 aborted" in report, report
    assert detector.commands == ["CLEAR", "BACKGROUND", "SAMPLE", "CLEAR"], detector.commands


def test_a_log_that_is_also_the_output():
    for stream in ["stdout", "stderr"]:
        detector = Detector()
        with open("c.csv", "w") as file:
            process = start([detector], 1, "c.csv", **{stream: file})
            finish(process)
        assert process.returncode == 2 and not detector.commands, (stream, process.returncode)


if __name__ == "__main__":
    test_a_detector_that_dies_in_every_reply(may_rest=False)  # slow/rest.py lets it rest.
    test_a_signal_in_the_middle_of_a_count()
    test_a_log_that_is_also_the_output()
