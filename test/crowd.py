#!/usr/bin/env python3
# Forty pairs play at once on the built server, which is killed on their Thursday morning. Then
# some more make the move that takes the longest search known, under the real limits.
# The test runner sets PROGRAM and PORT.
import asyncio
import os
import re
import subprocess

PAIRS = 40
PORT = int(os.environ["PORT"])
IDLE = ["wait"] * 3
HOURS = ("morning", "afternoon", "evening")

# Bo uses every keepsake before anyone has found one, which leaves the most to search.
ANN = [
    "dream 1", "wait", "dream 3",
    "find flute", "mend flute", "give flute",
    "find fiddle", "mend fiddle", "give fiddle",
    "find harmonica", "mend harmonica", "give harmonica",
] + IDLE * 3
BO = [
    "use flute", "use fiddle", "use harmonica",
    "use locket", "use camera", "use spyglass",
    "mend locket", "mend camera", "mend spyglass",
    "wait", "wait", "receive harmonica",
    "wait", "wait", "receive fiddle",
    "wait", "wait", "receive flute",
    "find locket", "find camera", "find spyglass",
]


class Player:
    async def connect(self):
        self.reader, self.writer = await asyncio.open_connection("127.0.0.1", PORT)
        return self

    async def say(self, line, until):
        self.writer.write(f"{line}\r\n".encode())
        return await self.read(until)

    async def read(self, until):
        return (await asyncio.wait_for(self.reader.readuntil(until.encode()), 40)).decode()

    async def play(self, deeds, until):
        for deed in deeds:
            await self.read("What do you do?\n")
            reply = await self.say(deed, "\n")
            assert reply.startswith("You "), (deed, reply)
        story = await self.read(until)
        self.writer.close()
        return story


async def new_game():
    ann, bo = await Player().connect(), await Player().connect()
    invitation = await ann.say("new Ann", " NAME\n")
    code = re.search(r"  join (\w+)", invitation)[1]
    arrival = await bo.say(f"join {code} Bo", "Your week")
    return ann, bo, [re.search(r"resume \S+", told)[0] for told in (invitation, arrival)]


async def first_half():
    ann, bo, resumes = await new_game()
    await asyncio.gather(ann.play(ANN[:9], "Turn 4"), bo.play(BO[:9], "Turn 4"))
    return resumes


async def second_half(resume, deeds):
    player = await Player().connect()
    await player.say(resume, "Turn 4")
    story = await player.play(deeds[9:], "wishes came true")
    assert "=== ONE HISTORY ===" in story, story
    assert story.count("ended the week with Bo, broken") == 6, story
    assert story.count("(dreamed of)") == 2, story


# With Ann idle, Bo can't afford to idle all Friday. The search tries 84,000 worlds to be sure.
async def longest_search():
    ann, bo, resumes = await new_game()
    await asyncio.gather(ann.play(IDLE * 2, "Turn 3"), bo.play(BO[:6] + IDLE[:2], "evening"))
    bo = await Player().connect()
    await bo.say(resumes[1], "> Friday evening. What do you do?\n")
    screen = await bo.say("look", "> Friday evening. What do you do?\n")
    assert re.findall(r"^  (.*)", screen, re.MULTILINE) == [
        f"{task} the {thing} before Saturday {hour}"
        for thing, hour in zip(("locket", "camera", "spyglass"), HOURS)
        for task in ("find or receive", "mend")
    ] + [
        f"receive the {thing} from Ann, mended, before Sunday {hour}"
        for thing, hour in zip(("flute", "fiddle", "harmonica"), HOURS)
    ], screen
    for line in ("wait", "dream 1"):
        warning = await bo.say(line, "> Friday evening. What do you do?\n")
        assert warning.startswith("Deja vu!") and "too few hours" in warning, warning
    assert await bo.say("status", " warning left.\n") == (
        "Turn 3 of 7.\n"
        "You have come to Friday evening, and have 2 dreams left.\n"
        "Ann has come to Wednesday morning, and has 2 dreams left.\n"
        "The two of you have 1 warning left.\n"
    )
    assert await bo.say("receive flute", "\n") == "You received the flute from Ann.\n"


def start_server():
    command = [os.environ["PROGRAM"], "--listen", f"127.0.0.1:{PORT}"]
    server = subprocess.Popen(command, stdout=subprocess.PIPE)
    assert server.stdout.readline().startswith(b"listening")
    return server


async def main():
    server = start_server()
    try:
        games = await asyncio.gather(*(first_half() for _ in range(PAIRS)))
        server.kill()
        server.wait()

        server = start_server()
        seats = [seat for resumes in games for seat in zip(resumes, (ANN, BO))]
        await asyncio.gather(*(second_half(*seat) for seat in seats))
        await asyncio.gather(*(longest_search() for _ in range(3)))
        server.terminate()
        assert server.wait(10) == 0
    finally:
        server.kill()


asyncio.run(main())
