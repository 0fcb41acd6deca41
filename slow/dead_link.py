#!/usr/bin/env python3
"""Cuts players' links to the built server, on real sockets. It takes four minutes, and needs Linux.

    stet build && slow/dead_link.py tmp/main

The simulated network never gives up on a link, so it can't show any of this.
"""
import asyncio
import ctypes
import re
import socket
import struct
import sys
import time

SO_ATTACH_FILTER, SO_DETACH_FILTER = 26, 27
DROP_EVERY_PACKET = ctypes.create_string_buffer(struct.pack("HBBI", 0x06, 0, 0, 0))


class Player:
    @classmethod
    async def join(cls, port, line):
        player = cls()
        player.reader, player.writer = await asyncio.open_connection("127.0.0.1", port)
        player.type(line)
        welcome = await player.read_to("Type start")
        player.code = re.search(r"come back as: \S+ (\w+)", welcome)[1]
        return player

    def type(self, line):
        self.writer.write(f"{line}\n".encode())

    async def read_to(self, wanted, seconds=10):
        """Returns all that arrives, up to the end of the line that has `wanted`."""
        try:
            text = await asyncio.wait_for(self.reader.readuntil(wanted.encode()), seconds)
        except asyncio.TimeoutError:
            raise AssertionError(f"{wanted!r} didn't come in time") from None
        return (text + await self.reader.readline()).decode()

    def set_option(self, option, value):
        self.writer.get_extra_info("socket").setsockopt(socket.SOL_SOCKET, option, value)

    def cut_link(self):
        """Nothing reaches this socket any more, so it acknowledges nothing."""
        program = struct.pack("HP", 1, ctypes.addressof(DROP_EVERY_PACKET))
        self.set_option(SO_ATTACH_FILTER, program)

    def mend_link(self):
        self.set_option(SO_DETACH_FILTER, 0)


async def begin_night(port, pod):
    ann, bob = [await Player.join(port, f"{name}@{pod}") for name in ["ann", "bob"]]
    ann.type("start")
    for player in [ann, bob]:
        await player.read_to("or 0? (10s)")
    return ann, bob


async def dies_in_a_night(port, pod):
    ann, bob = await begin_night(port, pod)
    bob.cut_link()
    died = time.monotonic()
    heard = await ann.read_to("bob swims off.", 180)
    lasted = time.monotonic() - died
    if "another night." not in heard:
        await ann.read_to("another night.", 300)
    newcomer = await Player.join(port, f"bob@{pod}")
    assert newcomer.code != bob.code, "the code was kept"
    return lasted


async def recovers_in_a_night(port, pod):
    ann, bob = await begin_night(port, pod)
    bob.cut_link()
    await asyncio.sleep(20)
    bob.mend_link()
    heard = [await player.read_to("another night.", 300) for player in [ann, bob]]
    assert "swims off" not in heard[0], "bob was dropped"
    prompt = re.compile(r"^(Nap |Your bubbles|Type bet|\w+ has offered).*\n", re.MULTILINE)
    assert prompt.sub("", heard[0]) == prompt.sub("", heard[1]), "bob missed some text"


async def cut_after_quiet(port, pod, quiet):
    """Cuts bob's link after so many seconds. If they're odd, it's one that he came back on."""
    ann, first = [await Player.join(port, f"{name}@{pod}") for name in ["ann", "bob"]]
    bob = await Player.join(port, f"bob@{pod} {first.code}") if quiet % 2 else first
    await asyncio.sleep(quiet + 0.5)
    bob.cut_link()
    return ann, bob


def say_later(player, seconds):
    if seconds is not None:
        asyncio.get_running_loop().call_later(seconds, player.type, "say well?")


async def dies(port, pod, quiet, news_after):
    ann, bob = await cut_after_quiet(port, pod, quiet)
    died = time.monotonic()
    say_later(ann, news_after)
    await ann.read_to("bob swims off.", 180)
    return time.monotonic() - died


async def recovers(port, pod, quiet, news_after):
    ann, bob = await cut_after_quiet(port, pod, quiet)
    say_later(ann, news_after)
    await asyncio.sleep(30)
    bob.mend_link()
    await asyncio.sleep(160)
    bob.type("say still here")
    for player in [ann, bob]:
        heard = await player.read_to("<bob> still here")
        assert "swims off" not in heard, "someone was dropped"
        assert ("<ann> well?" in heard) == (news_after is not None), "some text was missed"


# TCP has one timer for a quiet link and another for unacknowledged text. So a link is cut after each
# length of quiet, and the next text for it comes at each time after that, or never.
TRIALS = [
    (dies_in_a_night,),
    (recovers_in_a_night,),
    *[(dies, quiet, news) for quiet in [0, 1, 19, 40] for news in [None, *range(0, 180, 4)]],
    *[(recovers, quiet, news) for quiet in range(0, 45, 3) for news in [None, *range(0, 35, 4)]],
]


async def main(program):
    server = await asyncio.create_subprocess_exec(
        program, "--listen", "127.0.0.1:0", "--seed", "7", stdout=asyncio.subprocess.PIPE
    )
    try:
        port = int((await server.stdout.readline()).rsplit(b":", 1)[1])
        runs = [trial(port, f"pod{i}", *args) for i, (trial, *args) in enumerate(TRIALS)]
        results = await asyncio.gather(*runs, return_exceptions=True)
    finally:
        server.kill()
        await server.wait()

    failures = [(t, r) for t, r in zip(TRIALS, results) if isinstance(r, Exception)]
    for (trial, *args), failure in failures:
        print(f"{trial.__name__}{args}: {failure!r}")
    longest = max((result for result in results if isinstance(result, float)), default=0)
    print(f"{len(failures)} of {len(TRIALS)} failed. The slowest to leave took {longest:.0f} s.")
    return 1 if failures else 0


sys.exit(asyncio.run(main(sys.argv[1])))
