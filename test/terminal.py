#!/usr/bin/env python3
"""Types at the built program, $PROGRAM, on a real terminal.

This shows what the simulated one can't: a second program that writes to it, and real sizes.
"""
import collections
import itertools
import os
import pty
import re
import select
import shlex
import signal
import termios
import time

EXAMPLE = os.path.join(os.path.dirname(os.path.abspath(__file__)), "..", "example")
CATALOG = os.path.join(EXAMPLE, "catalog.csv")
EDITOR = '(echo $BASHPID > pid; exec "$PROGRAM" "$EXAMPLE/site.json" "$CATALOG" --date 2027-01-07)'
ADD_M31 = b"add M31 V 1 60\r"
M31_EXPORTED = b"add M31 V 1 60 under 2.000"
M33_EXPORTED = b"add M33 V 1 60 under 2.000"
HEADING = b"# Kitt Peak, night of 2027-01-07: dusk 19:04:32, morning twilight 06:01:10"
BOTH_LISTS = [HEADING, b"add M31 V 4 600 under 2.000", b"want M51 V 6 600 under 2.000"]

# A kind of terminal is what follows the editor's command, and TERM.
Kind = collections.namedtuple("Kind", "pipeline term", defaults=["", "xterm"])
PROMPT = Kind()
DUMB = Kind(term="dumb")
TEE = Kind("| tee -i log")
EACH_TERMINAL = [PROMPT, DUMB, TEE]

# Other ways to keep a log.
BARE_TEE = Kind("| tee log")  # Without -i, SIGINT ends tee.
BARE_TEE_WITH_ERRORS = Kind("2>&1 | tee log")
BARE_TEE_THEN_CAT = Kind("| tee log | cat")
LASTING_TEE = Kind("| (trap '' HUP; tee log; : > ended)")  # It outlives the terminal.

CTRL_SPACE = b"\x00"
CTRL_C = b"\x03"
CTRL_D = b"\x04"
CTRL_Q = b"\x11"
CTRL_S = b"\x13"
CTRL_U = b"\x15"
CTRL_Z = b"\x1a"
CTRL_BACKSLASH = b"\x1c"
SIGNAL_KEYS = [CTRL_C, CTRL_Z, CTRL_BACKSLASH]
CONTROL_KEYS = [bytes([code]) for code in [*range(32), 127]]
BACKSPACE = b"\x7f"
ESC = b"\x1b"
PASTE_START, PASTE_END = ESC + b"[200~", ESC + b"[201~"

# Each is a test and its arguments.
CASES = []


def cases(**arguments):
    """Adds cases for the test below it. A list is a choice, and every combination is tried."""
    def add(test):
        choices = [value if isinstance(value, list) else [value] for value in arguments.values()]
        CASES.extend((test, dict(zip(arguments, values))) for values in itertools.product(*choices))
        return test
    return add


class Session:
    def __init__(self, kind, catalog=CATALOG, command=EDITOR, awaited=b"Type help"):
        self.screen = b""
        if os.path.exists("after"):
            os.remove("after")
        self.pid, self.terminal = pty.fork()
        if self.pid == 0:
            signal.signal(signal.SIGINT, signal.SIG_DFL)
            signal.signal(signal.SIGQUIT, signal.SIG_DFL)
            # The trap keeps the shell alive at Ctrl-C, as an interactive one would be. What it says
            # of a signal is left off the screen.
            script = (
                f"trap : INT QUIT; ulimit -c 0; stty -g > before; exec 3>&2 2> /dev/null; "
                f'{command} 2>&3 {kind.pipeline}; code=${{PIPESTATUS[0]}}; stty -g > after; echo "exit $code."'
            )
            os.environ.update(TERM=kind.term, EXAMPLE=EXAMPLE, CATALOG=catalog)
            os.execvp("bash", ["bash", "-c", script])
        self.press(b"", awaited)

    def press(self, keys, expected):
        """Types the keys, and waits for new output that has the expected text."""
        start = len(self.screen)
        os.write(self.terminal, keys)
        while expected not in self.screen[start:]:
            assert select.select([self.terminal], [], [], 30)[0], self.screen
            self.screen += os.read(self.terminal, 65536)

    def read_for(self, seconds):
        deadline = time.monotonic() + seconds
        while (left := deadline - time.monotonic()) > 0:
            if select.select([self.terminal], [], [], left)[0]:
                self.screen += os.read(self.terminal, 65536)

    def wait_for_prompt(self):
        if b">" not in self.screen:
            self.press(b"", b">")

    def has_taken_the_keys(self):
        """Whether the keys that would send signals have been turned off."""
        return termios.tcgetattr(self.terminal)[3] & termios.ISIG == 0

    def signal(self, number):
        """Sends the signal to the editor alone."""
        os.kill(int(read_lines("pid")[0]), number)

    def leave(self, keys, exit_code=0):
        """Returns the lines of the screen."""
        last_line = b"exit %d.\r\n" % exit_code
        if keys or not self.screen.endswith(last_line):
            self.press(keys, last_line)
        os.waitpid(self.pid, 0)
        os.close(self.terminal)
        assert read_lines("after") == read_lines("before"), "the terminal's settings have changed"
        return self.screen.split(b"\r\n")

    def leave_with_export(self, keys):
        """Returns the lines after the export's heading, which has to be at the left edge."""
        rows = last_rows(self.leave(keys))
        assert HEADING in rows, rows[-9:]
        return rows[rows.index(HEADING) + 1:]


def read_lines(name):
    with open(name, "rb") as file:
        return file.read().split(b"\n")[:-1]


def wait_until(is_done):
    deadline = time.monotonic() + 30
    while not is_done():
        assert time.monotonic() < deadline, "it took too long"
        time.sleep(0.05)


def wait_for_file(name):
    wait_until(lambda: os.path.exists(name))


def last_rows(screen):
    """Returns the rows that the editor left, each from where the cursor was last at the left edge."""
    return [re.sub(rb"\x1b\[[0-?]*[@-~]", b"", row).split(b"\r")[-1] for row in screen[:-2]]


def suspended(kind, then):
    """Returns a session that Ctrl-Z has stopped, whose shell goes on with the commands in `then`."""
    job = f"set -m; {EDITOR} {kind.pipeline}; stty -g > stopped; echo suspended; {then}"
    session = Session(Kind(term=kind.term), command=f"bash -c {shlex.quote(job)}")
    session.press(ADD_M31, b"left before twilight.")
    session.press(CTRL_Z, b"suspended")
    assert read_lines("stopped") == read_lines("before")
    return session


def typed_before_the_start(kind, keys, command=EDITOR):
    """Returns a session whose keys were all typed before the editor was run."""
    wait = "echo ready; until [ -e typed ]; do sleep 0.01; done; rm typed"
    session = Session(kind, command=f"{wait}; {command}", awaited=b"ready")
    session.press(keys, b"")
    session.read_for(0.1)
    open("typed", "w").close()
    return session


def typed_during_the_start(kind, keys):
    """Returns a session whose keys were all typed while the editor was waiting for its catalog."""
    os.mkfifo("slow.csv")
    session = Session(kind, catalog="slow.csv", awaited=b"")
    with open("slow.csv", "wb") as slow, open(CATALOG, "rb") as catalog:
        session.press(keys, b"")
        session.read_for(0.1)
        slow.write(catalog.read())
    os.remove("slow.csv")
    return session


def typed_while_suspended(kind, keys):
    session = suspended(kind, "until [ -e typed ]; do sleep 0.01; done; rm typed; fg")
    session.press(b"delete 1\r" + keys, b"")
    session.read_for(0.1)
    open("typed", "w").close()
    return session


def typed_after_the_greeting(kind, keys):
    session = Session(kind)
    session.press(keys, b"")
    return session


# Starting


@cases(kind=EACH_TERMINAL)
def a_bad_catalog_leaves_the_terminal_as_it_was(kind):
    with open("bad.csv", "w") as catalog:
        catalog.write("name,ra,dec\nM1,5.5,22:00\n")

    session = Session(kind, catalog="bad.csv", awaited=b"")
    session.leave(b"", exit_code=2)
    assert b"line 2: ra must be hours, minutes and seconds" in session.screen, session.screen


@cases(kind=EACH_TERMINAL)
def sigterm_ends_an_editor_that_is_waiting_for_its_catalog(kind):
    os.mkfifo("silent.csv")
    session = Session(kind, catalog="silent.csv", awaited=b"")
    wait_until(session.has_taken_the_keys)
    session.read_for(0.5)  # By then it has read the site, and is waiting for the catalog.
    session.signal(signal.SIGTERM)
    session.leave(b"", exit_code=2)  # As for any start that fails.
    assert HEADING not in session.screen, session.screen
    os.remove("silent.csv")


# Typing and replies


@cases(kind=EACH_TERMINAL)
def a_byte_order_mark_is_skipped(kind):
    keys = "\ufeff".encode() + ADD_M31 + CTRL_D
    assert Session(kind).leave_with_export(keys) == [M31_EXPORTED]


@cases(kind=EACH_TERMINAL)
def backspace_and_control_u_edit_the_line(kind):
    session = Session(kind)
    session.press(b"add M33" + BACKSPACE + b"1 V 1 60\r", b"left before twilight.")
    keys = b"delete 1" + CTRL_U + b"add M33 V 1 60\r" + CTRL_D
    assert session.leave_with_export(keys) == [M31_EXPORTED, M33_EXPORTED]


@cases(kind=EACH_TERMINAL)
def a_new_gap_alone_is_not_exported_on_leaving(kind):
    session = Session(kind)
    session.leave(b"readout 5\r" + CTRL_D)
    assert session.screen.count(b"The sequence is empty.") == 2, session.screen
    assert HEADING not in session.screen, session.screen


@cases(keys=[b"quit\r", CTRL_D])
def tables_start_at_the_left_edge(keys):
    session = Session(BARE_TEE)
    for _ in range(10):
        session.press(ADD_M31, b"left before twilight.")
    screen, log = session.leave(keys), read_lines("log")

    # A line feed with no carriage return would leave the cursor in its column.
    assert not any(b"\n" in row for row in screen), "a line doesn't start at the left edge"

    # Each line of the log is a whole line of the screen, with no prompt before it.
    rows = iter(screen)
    for line in log:
        assert line in rows, (line, screen)
    assert not any(ESC in line or b"\r" in line for line in log), log
    assert sum(b"1  19:04:32  19:05:32" in line for line in log) == 10, log
    assert log[-10:] == [M31_EXPORTED] * 10, log


@cases()
def tab_and_leaving_with_200_000_targets():
    with open("large.csv", "w") as catalog:
        catalog.write("name,ra,dec\n")
        catalog.writelines(f"HD {number},01:00,+40:00\n" for number in range(1_000_000, 1_200_000))

    session = Session(PROMPT, catalog="large.csv")
    session.wait_for_prompt()
    session.press(b"add hd\t199999 V 1 60\r", b"left before twilight.")
    assert b"add HD 1199999 V 1 60 under 2.000" in session.leave(CTRL_D)


# Keys that would usually send a signal


@cases(kind=[TEE, BARE_TEE_THEN_CAT], is_logged=True)
@cases(kind=TEE, is_logged=True, sends_signal=True)
@cases(kind=[BARE_TEE, BARE_TEE_WITH_ERRORS], is_logged=False, sends_signal=True)
def control_c_keeps_the_sequence(kind, is_logged, sends_signal=False):
    session = Session(kind)
    session.press(ADD_M31, b"left before twilight.")
    session.press(b"delete 1", b"delete 1")
    session.press(CTRL_C, b"^C")
    if sends_signal:
        os.killpg(session.pid, signal.SIGINT)
        time.sleep(1)  # A reply that tee took just before it ended would be lost with it.
    session.press(b"add M33 V 1 60\r", b"2  19:05:52  19:06:52  M33")
    screen, log = session.leave(CTRL_D), read_lines("log")

    exported = [M31_EXPORTED, M33_EXPORTED]
    assert screen[screen.index(M31_EXPORTED):][:2] == exported, screen
    assert (log[-2:] == exported) == is_logged, log
    assert sum(b"only shown here" in row for row in screen) == (0 if is_logged else 1), screen


@cases(kind=EACH_TERMINAL)
def control_backslash_keeps_both_lists(kind):
    session = Session(kind)
    session.press(b"add M31 V 4 600\r", b"left before twilight.")
    session.press(CTRL_BACKSLASH, b"")
    time.sleep(0.5)
    session.press(b"want M51 V 6 600\r", b"04:59:29")
    screen = session.leave(CTRL_D)
    assert last_rows(screen)[-3:] == BOTH_LISTS, screen
    assert b".stet:" not in session.screen, screen


@cases(kind=[DUMB, TEE], delay=[0.05, 0.3])
def control_c_keeps_the_rest_of_a_paste(kind, delay):
    session = Session(kind)
    paste = b"add Polaris V 1 60\r" * 100
    paste += b"".join(b"want Polaris R %d 60\r" % count for count in range(1, 17))
    session.press(paste + b"plan\radd M81 B 1 60\radd M82 B 1 60\r", b"")
    session.read_for(delay)
    session.press(CTRL_C, b"")
    session.read_for(1.5)
    exported = session.leave_with_export(CTRL_D)
    assert len(exported) == 118, exported[-3:]
    assert exported[-2:] == [b"add M81 B 1 60 under 2.000", b"add M82 B 1 60 under 2.000"]


@cases(kind=[DUMB, TEE], key=CONTROL_KEYS)
@cases(kind=PROMPT, key=SIGNAL_KEYS)
def no_key_drops_an_entered_line(kind, key):
    """Presses the key between lines and within them, while earlier lines are waiting to run."""
    session = Session(kind)
    lines = [b"add Polaris V 1 %d" % length for length in range(1, 101)]

    # The replies are far more than a terminal buffers, so the lines can't all run until they're read.
    session.press(b"\r".join(lines[:-2]) + b"\r", b"left before twilight.")

    # Whatever the key types is in a comment. Ctrl-Q undoes Ctrl-S, and Ctrl-V takes the first Enter.
    for line in lines[-2:]:
        session.press(b"#" + key + CTRL_Q + b"\r\r" + line + b"\r", b"")
    exported = session.leave_with_export(CTRL_D)
    assert exported == [line + b" under 2.000" for line in lines], (kind, key, exported[-3:])


@cases(kind=[DUMB, TEE], key=SIGNAL_KEYS)
def a_key_drops_only_the_line_being_typed(kind, key):
    session = Session(kind)
    session.press(ADD_M31, b"left before twilight.")
    session.press(b"delete 1" + key + b"\r" + b"delete 1" + key, b"")
    assert session.leave_with_export(CTRL_D) == [M31_EXPORTED], session.screen


@cases(kind=[DUMB, TEE], then=["fg", "bg; sleep 0.5; fg"])
def control_c_is_still_a_key_after_control_z(kind, then):
    session = suspended(kind, then)
    session.press(b"show\r", b"left before twilight.")
    assert session.has_taken_the_keys()
    assert session.leave_with_export(b"delete 1" + CTRL_C + CTRL_D) == [M31_EXPORTED], session.screen


# Keys that are typed ahead


@cases(keys=CTRL_D, exposures=100)
@cases(keys=b"delete 1\r" + CTRL_D, exposures=99)
@cases(keys=b"delete 1" + CTRL_C + b"quit\r", exposures=100)
def keys_wait_for_a_running_command(keys, exposures):
    session = Session(PROMPT)
    session.wait_for_prompt()

    # The replies are far more than a terminal buffers, so the paste can't end until they're read.
    paste = PASTE_START + ADD_M31 * 100 + PASTE_END + b"\r"
    session.press(paste, b"left before twilight.")
    screen = session.leave(keys)

    # The prompt draws with bare line feeds, but follows each with an escape sequence.
    assert not any(re.search(b"\n[^\x1b]", row) for row in screen), "a reply is misaligned"
    assert screen.count(M31_EXPORTED) == exposures, screen[-110:]


@cases()
def control_d_can_be_typed_ahead():
    session = typed_before_the_start(PROMPT, ADD_M31 + CTRL_D)
    assert session.leave_with_export(b"") == [M31_EXPORTED], session.screen
    assert HEADING not in last_rows(typed_before_the_start(PROMPT, CTRL_D).leave(b""))


RUNNING = [typed_during_the_start, typed_after_the_greeting]
ANY_TIME = RUNNING + [typed_before_the_start, typed_while_suspended]


@cases(kind=EACH_TERMINAL, typed=ANY_TIME, keys=ADD_M31 + CTRL_D + ADD_M31, exposures=1)
@cases(kind=EACH_TERMINAL, typed=ANY_TIME,
       keys=b"add M31" + CTRL_D + b" V 1 60\r" + ADD_M31 + CTRL_D, exposures=2)
@cases(kind=EACH_TERMINAL, typed=RUNNING,
       keys=ADD_M31 + b"delete 1" + CTRL_C + CTRL_BACKSLASH + ADD_M31 + CTRL_D, exposures=2)
@cases(kind=PROMPT, typed=ANY_TIME, keys=b"add m31\t\tV 1 60\r" + CTRL_D, exposures=1)
# Ctrl-Space is a NUL, which is also what's left of a Ctrl-D when the terminal is made raw.
@cases(kind=PROMPT, typed=RUNNING + [typed_before_the_start],
       keys=CTRL_SPACE + ADD_M31 + CTRL_D, exposures=1)
def keys_do_the_same_whenever_they_come(kind, typed, keys, exposures):
    rows = last_rows(typed(kind, keys).leave(b""))
    assert rows.count(M31_EXPORTED) == exposures, rows
    assert not any(b"Refused" in row for row in rows), rows


@cases(kind=[PROMPT, DUMB], keys=[b"quit\r", CTRL_D])
def what_follows_the_end_is_left_for_the_shell(kind, keys):
    session = typed_before_the_start(kind, keys + b"ls\r", command=f"{EDITOR}; head -n 1 > left")
    session.leave(b"")
    assert read_lines("left") == [b"ls"]


@cases(line=b" quit ", left=b"first")
@cases(line=[b"quit now\rquit", b"QUIT\rquit", b"# quit\rquit"], left=b"first")
@cases(line="quit\u00a0".encode(), left=b"second")
def the_prompt_reads_ahead_as_far_as_a_plain_quit(line, left):
    """The line `first` is typed before the editor is run, and `second` once it has ended."""
    command = f"{EDITOR}; echo ended; head -n 1 > left"
    session = typed_before_the_start(PROMPT, line + b"\rfirst\r", command=command)
    session.press(b"", b"ended")
    session.leave(b"second\r")
    assert read_lines("left") == [left], session.screen
    assert b"no command 'first'" not in session.screen, session.screen


# SIGTERM and SIGHUP


@cases(kind=EACH_TERMINAL, number=[signal.SIGTERM, signal.SIGHUP])
def a_signal_prints_both_lists(kind, number):
    session = Session(kind)
    session.press(b"add M31 V 4 600\r", b"left before twilight.")
    session.press(b"want M51 V 6 600\r", b"04:59:29")
    session.signal(number)
    screen = session.leave(b"", exit_code=128 + number)
    assert last_rows(screen)[-3:] == BOTH_LISTS, screen
    assert kind != TEE or read_lines("log")[-3:] == BOTH_LISTS


@cases(kind=EACH_TERMINAL)
def a_signal_stops_a_paste_between_lines(kind):
    session = Session(kind)
    paste = b"add Polaris V 1 1\r" * 200
    if kind == PROMPT:
        session.wait_for_prompt()
        paste = PASTE_START + paste + PASTE_END + b"\r"
    else:
        # While the output is full, the terminal holds its echo back, even until after the export.
        modes = termios.tcgetattr(session.terminal)
        modes[3] &= ~termios.ECHO
        termios.tcsetattr(session.terminal, termios.TCSANOW, modes)

    # The replies are far more than a terminal buffers, so the paste can't end until they're read.
    session.press(paste, b"left before twilight.")
    session.signal(signal.SIGTERM)
    rows = last_rows(session.leave(b"", exit_code=143))
    if kind == TEE:
        rows = read_lines("log")
    answered = sum(b"left before twilight." in row for row in rows)
    assert answered < 200
    assert rows[-answered - 1:] == [HEADING] + [b"add Polaris V 1 1 under 2.000"] * answered, rows[-9:]


@cases()
def a_signal_ends_an_editor_whose_output_is_stuck():
    session = Session(DUMB)
    session.press(ADD_M31, b"left before twilight.")
    session.press(CTRL_S + b"show\r", b"")  # Ctrl-S stops the output.
    time.sleep(0.5)
    session.signal(signal.SIGTERM)
    wait_for_file("after")
    session.leave(CTRL_Q, exit_code=143)


@cases()
def a_log_that_outlives_the_terminal_gets_both_lists():
    session = Session(LASTING_TEE)
    session.press(b"add M31 V 4 600\rwant M51 V 6 600\r", b"04:59:29")
    os.close(session.terminal)
    os.waitpid(session.pid, 0)
    wait_for_file("ended")
    assert read_lines("log")[-3:] == BOTH_LISTS, read_lines("log")


@cases(kind=[PROMPT, DUMB])
def a_suspended_editor_can_be_stopped(kind):
    session = suspended(kind, "kill %1; while kill -0 $(cat pid) 2> /dev/null; do sleep 0.1; done")
    assert M31_EXPORTED in last_rows(session.leave(b"")), session.screen


for test, arguments in CASES:
    try:
        test(**arguments)
    except Exception as failure:
        raise AssertionError(f"{test.__name__} failed with {arguments}") from failure
