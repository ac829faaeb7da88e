#!/usr/bin/env python3
"""Plays three gyros for a minute, on a vessel that turns through north. Usage: gyros.py [PORT]"""
import socket
import sys
import time

INTERVAL_MS = 500


def reading(gyro, seconds):
    """Returns what the gyro reports at this time, or None if it's silent."""
    if gyro == 1 and 5 <= seconds < 15:
        seconds = 5  # It freezes.
    if gyro == 3 and seconds >= 42:
        return None
    heading = 358 + 0.25 * seconds + 0.1 * gyro
    if gyro == 1 and 30 <= seconds < 35:
        heading += 20  # It strays.
    if gyro == 2 and seconds >= 52:
        heading -= 10  # It disagrees, with no third left to settle it.
    return heading % 360


def main():
    port = int(sys.argv[1]) if len(sys.argv) > 1 else 7001
    with socket.socket(socket.AF_INET, socket.SOCK_DGRAM) as sender:
        for sequence in range(60_000 // INTERVAL_MS):
            for gyro in (1, 2, 3):
                value = reading(gyro, sequence * INTERVAL_MS / 1000)
                if value is not None:
                    report = f"heading gyro{gyro} {gyro} {INTERVAL_MS} {sequence} {value:.2f}"
                    sender.sendto(report.encode(), ("127.0.0.1", port))
            time.sleep(INTERVAL_MS / 1000)


main()
