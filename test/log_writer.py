"""Writes logs for the scripts, as the recorder would. Each event is its JSON text."""
import os
import zlib

ALIVE = '"alive"'
DRIVING = '{"duty":"driving"}'
REST = '{"duty":"rest"}'


def clock(earliest, latest):
    return f'{{"clock":{{"earliest":{earliest},"latest":{latest}}}}}'


def write_startup(folder, startup, rows):
    """Writes the start of a new boot, and then an entry for each (elapsed ms, event)."""
    os.makedirs(folder, exist_ok=True)
    with open(f"{folder}/{startup:06}.log", "w") as file:
        for number, (ms, event) in enumerate([(0, f'{{"start":"boot {startup}"}}')] + rows, 1):
            body = f'{{"startup":{startup},"number":{number},"elapsed":{ms},"event":{event}}}'
            file.write(f"{zlib.crc32(body.encode()):08x} {body}\n")
