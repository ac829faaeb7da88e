#!/usr/bin/env python3
"""Plays five minutes of a turn, in which gyros a and b stick. Usage: stuck_pair.py [PORT]"""
import socket
import sys
import time

INTERVAL_MS = 100


def main():
    port = int(sys.argv[1]) if len(sys.argv) > 1 else 7001
    with socket.socket(socket.AF_INET, socket.SOCK_DGRAM) as sender:
        for sequence in range(300_000 // INTERVAL_MS):
            turning = 350 + sequence / 10
            stuck = min(turning, 352)
            for rank, (gyro, heading) in enumerate([("a", stuck), ("b", stuck), ("c", turning)], 1):
                report = f"heading {gyro} {rank} {INTERVAL_MS} {sequence} {heading % 360:.1f}"
                sender.sendto(report.encode(), ("127.0.0.1", port))
            time.sleep(INTERVAL_MS / 1000)


main()
