"""Writes a sparse recording in the format of survey.json, whose 32-bit offsets have wrapped.

It prints each ping's true offset and size, one ping to a line.
"""
import argparse
import random
import struct

WRAP = 1 << 32
HEADER_SIZE = 10

parser = argparse.ArgumentParser(description=__doc__)
parser.add_argument("file")
parser.add_argument("--pings", type=int, default=2000)
parser.add_argument("--max-size", type=int, default=40_000_000, help="of a ping, in bytes")
parser.add_argument("--mishaps", action="store_true", help="spoil pings 500, 1000 and 1500")
parser.add_argument("--skip-every", type=int, metavar="N", help="give every Nth ping no entry")
options = parser.parse_args()


def write_at(offset, data):
    file.seek(offset)
    file.write(data)


def header(ping, size):
    return struct.pack("<4sIH", b"PING", size - HEADER_SIZE, ping % 65536)


rng = random.Random(1)
with open(options.file, "wb") as file:
    table = bytearray(b"LINK")
    offset, count = 16, 0
    for ping in range(options.pings):
        size = rng.randint(HEADER_SIZE, options.max_size)
        write_at(offset, header(ping, size))
        if not options.skip_every or ping % options.skip_every:
            table += struct.pack("<IH", offset % WRAP, ping % 65536)
            count += 1
        print(offset, size)

        if options.mishaps and ping == 500:  # Its header is wiped.
            write_at(offset, bytes(HEADER_SIZE))
        if options.mishaps and ping == 1000:  # A later ping's samples look like its header.
            write_at(offset + 2 * WRAP, header(ping, size))
        if options.mishaps and ping == 1500:  # It's written again, a whole wrap later.
            offset += WRAP
            write_at(offset, header(ping, size))

        offset += (size + 7) // 8 * 8

    write_at(offset, table)
    write_at(0, struct.pack("<4sII", b"SRVY", offset % WRAP, count))
