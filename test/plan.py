#!/usr/bin/env python3
"""Runs `plan` in the built program, $PROGRAM, on ordinary nights and at its limits."""
import json
import os
import random
import subprocess
import time

EXAMPLE = os.path.join(os.path.dirname(os.path.abspath(__file__)), "..", "example")
JANUARY = [f"{EXAMPLE}/site.json", f"{EXAMPLE}/catalog.csv", "--date", "2027-01-07"]


class Editor:
    def __init__(self, arguments):
        self.process = subprocess.Popen(
            [os.environ["PROGRAM"], *arguments],
            stdin=subprocess.PIPE, stdout=subprocess.PIPE, text=True)
        self.ask("")

    def ask(self, command):
        """Returns the lines of the reply. An unknown command after it marks where they end."""
        self.process.stdin.write(f"{command}\nEND\n")
        self.process.stdin.flush()
        lines = []
        while "'END'" not in (line := self.process.stdout.readline()):
            assert line, (command, lines)
            lines.append(line.rstrip("\n"))
        return lines

    def accepts(self, command):
        return not self.ask(command)[0].startswith("Refused")

    def plan(self):
        start = time.monotonic()
        reply = self.ask("plan")
        seconds = time.monotonic() - start
        assert seconds < 10, seconds
        return reply, seconds

    def close(self):
        self.process.communicate()


def total_airmass(reply):
    return sum(int(row.split()[-2].replace(".", "")) for row in reply if row.endswith("2.000"))


def a_hundred_and_sixteen_of_polaris():
    editor = Editor(JANUARY)
    assert all(editor.accepts("add Polaris V 1 60") for _ in range(100))
    assert all(editor.accepts(f"want Polaris R {count} 60") for count in range(1, 17))
    assert not editor.accepts("want Polaris R 17 60")
    reply, seconds = editor.plan()
    assert reply[-2:] == ["5h 42m 18s left before twilight.", "Nothing is waiting."], reply
    assert editor.accepts("want M31 V 1 60")
    assert "more than 100 exposures" in editor.ask("plan")[0]
    editor.close()
    print(f"Polaris: {seconds:.2f} s")


def the_longest_night_when_every_order_is_valid():
    with open("site.json", "w") as file:
        json.dump(dict(name="Pole", latitude=-88, longitude=0, time_zone="UTC", filters=["V"],
                       readout_seconds=0, airmass_limit=2), file)
    with open("catalog.csv", "w") as file:
        file.write("name,ra,dec\n")
        file.writelines(f"S{i},{i * 7 % 24}:{i % 60},-{40 + i % 40}:00\n" for i in range(116))

    rng = random.Random(1)
    editor = Editor(["site.json", "catalog.csv", "--date", "2027-06-21"])
    assert all(editor.accepts(f"add S{i} V 1 {rng.randint(260, 340)}") for i in range(100))
    assert all(editor.accepts(f"want S{i} V 1 {rng.randint(2100, 4200)}") for i in range(100, 116))
    reply, seconds = editor.plan()
    assert reply[-1] == "Nothing is waiting.", reply
    numbers = [int(row.split()[3][1:]) for row in reply[1:-2]]
    assert sorted(numbers) == list(range(116)), numbers
    assert [number for number in numbers if number < 100] == list(range(100)), numbers
    editor.close()
    print(f"The longest night: {seconds:.2f} s")


def twelve_that_can_all_be_fitted(rng):
    """Shuffles a sequence that `add` accepted. Returns how long it takes to plan."""
    with open(f"{EXAMPLE}/catalog.csv") as file:
        names = [row.split(",")[0] for row in file][1:]

    by_hand, exposures = Editor(JANUARY), []
    while len(exposures) < 12:
        exposure = f"{rng.choice(names)} V {rng.randint(2, 5)} {rng.randint(400, 630)}"
        if by_hand.accepts(f"add {exposure}"):
            exposures.append(exposure)

    rng.shuffle(exposures)
    editor = Editor(JANUARY)
    assert all(editor.accepts(f"want {exposure}") for exposure in exposures)
    reply, seconds = editor.plan()
    assert reply[-1] == "Nothing is waiting.", (exposures, reply)
    assert sorted(editor.ask("export")) == sorted(by_hand.ask("export")), exposures
    assert 12_000 <= total_airmass(reply) <= total_airmass(by_hand.ask("show")), exposures
    by_hand.close()
    editor.close()
    return seconds


a_hundred_and_sixteen_of_polaris()
the_longest_night_when_every_order_is_valid()
slowest = max(twelve_that_can_all_be_fitted(random.Random(seed)) for seed in range(50))
print(f"The slowest of 50 lists of twelve: {slowest:.2f} s")
