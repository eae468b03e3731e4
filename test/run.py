#!/usr/bin/env python3
"""Types into the built program, PROGRAM, on a pseudo-terminal, and checks what it draws."""
import fcntl
import itertools
import os
import pathlib
import pty
import random
import re
import select
import struct
import subprocess
import termios
import time

DEMO = pathlib.Path(__file__).resolve().parent.parent / "demo"
DOWN, RIGHT, END = "\x1b[B", "\x1b[C", "\x1b[F"


def click(column, row):
    return f"\x1b[<0;{column + 1};{row + 1}M\x1b[<0;{column + 1};{row + 1}m"


class Program:
    def __init__(self, *arguments, columns=120, rows=30):
        self.columns, self.rows = columns, rows
        self.terminal, child = pty.openpty()
        fcntl.ioctl(child, termios.TIOCSWINSZ, struct.pack("HHHH", rows, columns, 0, 0))
        self.process = subprocess.Popen(
            [os.environ["PROGRAM"], *arguments],
            stdin=child,
            stdout=child,
            stderr=child,
            env={**os.environ, "TERM": "xterm-256color", "LANG": "C.UTF-8"},
        )
        os.close(child)
        self.output = b""

    def __enter__(self):
        return self

    def __exit__(self, *_):
        self.process.kill()
        self.process.wait()

    def screen(self):
        """Plays the output so far, which only moves the cursor, erases and writes."""
        cells = [[" "] * self.columns for _ in range(self.rows)]
        row = column = 0
        pattern = r"\x1b\[([?0-9;]*)([A-Za-z])|([^\x1b])"
        for numbers, command, char in re.findall(pattern, self.output.decode(errors="ignore")):
            if command == "H":
                row, column = (int(number) - 1 for number in numbers.split(";"))
            elif command == "K":
                start = 0 if numbers == "2" else column
                cells[row][start:] = " " * (self.columns - start)
            elif char and column < self.columns:
                cells[row][column] = char
                column += 1
        return "\n".join("".join(line) for line in cells)

    def expect(self, keys, text):
        os.write(self.terminal, keys.encode())
        deadline = time.monotonic() + 40
        while text not in self.screen():
            assert time.monotonic() < deadline, f"no {text!r} in\n{self.screen()}"
            if select.select([self.terminal], [], [], 1)[0]:
                self.output += os.read(self.terminal, 1 << 16)

    def settle(self, seconds):
        """Reads until nothing has been drawn for this long."""
        while select.select([self.terminal], [], [], seconds)[0]:
            self.output += os.read(self.terminal, 1 << 16)

    def step_count(self):
        return int(re.search(r"Step \d+ of (\d+)", self.screen())[1])

    def processor_time(self):
        """Other load doesn't count."""
        clock = (~self.process.pid << 3) | 2  # Linux's id for the process's CPU clock.
        return time.clock_gettime(clock)

    def work_for(self, keys, text):
        """Returns the processor time that it takes to show the text."""
        before = self.processor_time()
        self.expect(keys, text)
        return self.processor_time() - before

    def last_steps_after(self, first, pause, second, added, count):
        """Types keys that should add this many steps. Returns the last steps' times and words."""
        total = self.step_count() + added
        os.write(self.terminal, first.encode())
        time.sleep(pause)
        self.expect(second, f"Step {total} of {total}")
        self.settle(0.1)
        steps = re.findall(r"^│ *(\d+)ms +(.*?) *[┃│]", self.screen(), re.MULTILINE)[-count:]
        return [int(ms) for ms, _ in steps], [words for _, words in steps]

    def quit(self):
        os.write(self.terminal, b"q")
        try:
            while select.select([self.terminal], [], [], 10)[0] and os.read(self.terminal, 1 << 16):
                pass
        except OSError:
            pass  # This is how Linux says that the program has closed the terminal.
        assert self.process.wait(10) == 0


def demo():
    with Program(*sorted(DEMO.glob("*.keys")), "--sequence", DEMO / "complaint.seq") as program:
        program.expect("", "gc → git-hunks")
        program.expect(DOWN, "Waiting g")
        program.expect(END, "Waiting d")
        program.expect("tg", "500ms   g → text")
        program.expect("\x14", "q quit")
        program.quit()


def large():
    """5,000 bindings in 50 plugins, and 20,000 keys, some of which double until they're stopped."""
    plugins = [f"p{number}" for number in range(50)]
    words = ["".join(letters) for letters in itertools.product("abcdefghij", repeat=3)]
    chooser = random.Random(1)
    lines = [f"layers {' '.join(plugins)}", "modes normal", "timeout 500ms"]
    for plugin in plugins:
        lines.append(f"plugin {plugin}")
        lines += [f"bind normal {word} run command" for word in chooser.sample(words, 100)]
    lines += [f"bind normal <F{n}> feed <F{n + 1}><F{n + 1}>" for n in range(1, 30)]
    pathlib.Path("large.keys").write_text("\n".join(lines))

    keys = chooser.choices("abcdefghij", k=20_000) + ["<F1>"] * 10
    pathlib.Path("large.seq").write_text("\nwait 40ms\n".join(f"press {key}" for key in keys))

    with Program("large.keys", "--sequence", "large.seq") as program:
        program.expect(DOWN * 2, "Still possible")
        program.expect(END, "Stopped: one key led to more than 1,000")
        program.expect("1", "p0 (off)")
        program.expect(RIGHT * 2, "hidden by")
        program.quit()


def many_trials():
    """With 2,500 remappings among 5,000 shortcuts, loading and switching each take under 2s."""
    words = ["".join(letters) for letters in itertools.product("abcdefghijklmnopqr", repeat=3)]
    actions = itertools.cycle(["run command", "feed nzz", "run command", "send nzz"])
    lines = ["layers vimrc surround editor", "modes normal", "timeout 500ms", "plugin editor"]
    lines += [f"bind normal {keys} run command" for keys in "n zz ; : dw y$".split()]
    lines.append("plugin vimrc")
    lines += [f"bind normal <Space>{word} {next(actions)}" for word in words[:5000]]
    pathlib.Path("trials.keys").write_text("\n".join(lines))

    with Program("trials.keys", columns=80, rows=24) as program:
        program.expect("", "Press t")
        loading = program.processor_time()
        program.expect(RIGHT * 2, "0 hidden, 0 runaway, 0 diverted, 0 delayed")
        switching = program.work_for("2", "Among the plugins that are on, none")
        assert loading < 2 and switching < 2, f"{loading}s to load, and {switching}s to switch"


def work_on_every_mode(count):
    """Returns the work that it takes to load 2,000 `*` lines in this many modes, and to switch."""
    words = ["".join(letters) for letters in itertools.product("abcdefghijklm", repeat=3)]
    actions = itertools.cycle(["run command", "feed nzz", "run command", "send nzz"])
    modes = " ".join(f"mode{number}" for number in range(count))
    lines = ["layers vimrc git editor", f"modes {modes}", "timeout 500ms", "plugin editor"]
    lines += ["bind * <Space>aaa run command", "plugin vimrc"]
    lines += [f"bind * <Space>{word} {next(actions)}" for word in words[:2000]]
    pathlib.Path("modes.keys").write_text("\n".join(lines))

    with Program("modes.keys", columns=80, rows=24) as program:
        program.expect("", "Press t")
        program.expect(RIGHT * 2, f"{count} hidden, 0 runaway, 0 diverted, 0 delayed")
        program.expect(RIGHT, "vimrc  2,000 bindings")
        program.expect("2", "1 plugin off")
        return program.processor_time()


def many_modes():
    """With 16 times the modes, `*` lines take nothing like 16 × 16 times the work."""
    few, many = work_on_every_mode(1), work_on_every_mode(16)
    assert many < 48 * few + 0.1, f"{few}s with one mode, and {many}s with 16"


def write_crowded(count):
    """Writes this many bindings that all begin with <Space>. Half of them are hidden."""
    words = ["".join(letters) for letters in itertools.product("abcdefghij", repeat=4)]
    lines = ["layers upper lower", "modes normal", "timeout 500ms"]
    for plugin in ["upper", "lower"]:
        lines.append(f"plugin {plugin}")
        lines += [f"bind normal <Space>{word} run command" for word in words[: count // 2]]
    lines.append("bind normal ! feed !")
    pathlib.Path("crowded.keys").write_text("\n".join(lines))


def quick_typing():
    """A shortcut that's typed in time isn't timed out while its rivals are being listed."""
    write_crowded(12_000)
    with Program("crowded.keys") as program:
        program.expect("t", "Type some keys")
        os.write(program.terminal, b" ")
        time.sleep(0.02)
        program.expect("abcdz", "z → text")
        assert "<Space>abcd → upper" in program.screen(), program.screen()


def escapes():
    """An Esc is a key, what makes none is warned of, and a flood of arrows or a paste is whole."""
    lines = ["layers editor", "modes normal", "timeout 500ms", "plugin editor"]
    pathlib.Path("escapes.keys").write_text("\n".join(lines + ["bind normal gc run commit"]))
    with Program("escapes.keys", columns=80, rows=24) as program:
        program.expect("t", "Type some keys")
        program.expect("\x1b", "0ms   <Esc> → text")
        program.expect("\x1b]1", "Something wasn't recorded")
        program.expect("gc", "gc → editor")

        # A terminal gives at most 4,095 bytes to a read, so the first ends inside a key.
        total = program.step_count() + 2 * 1000
        program.expect("\x1b[1;5C" * 1000, f"Step {total} of {total}")
        program.expect(f"\x1b[200~{'gc' * 500_000}\x1b[201~z", f"Step {total + 2} of {total + 2}")
        assert "(1 time)" in program.screen(), program.screen()


def typing_after_long_remappings():
    """Thirty keys that each feed 1,000 don't change the timing of the shortcut that follows."""
    words = ["".join(letters) for letters in itertools.product("abcdefghijklmnopqr", repeat=3)]
    lines = ["layers git", "modes normal", "timeout 500ms", "plugin git"]
    lines += ["bind normal gc run git.commit", f"bind normal x feed {'p' * 1000}"]
    lines += [f"bind normal <Space>{word} run command" for word in words[:5000]]
    pathlib.Path("feeding.keys").write_text("\n".join(lines))

    with Program("feeding.keys", columns=80, rows=24) as program:
        program.expect("", "Press t")
        program.expect("t" + "x" * 30, "Step 30060 of 30060")
        program.settle(0.1)

        times, steps = program.last_steps_after("g", 0.1, "c", added=4, count=4)
        assert steps == ["press g", "hold", "press c", "gc → git"], program.screen()
        assert times[2] - times[0] < 200, program.screen()

        times, steps = program.last_steps_after("g", 0.7, "c", added=6, count=6)
        assert steps == ["press g", "hold", "timeout", "g → text", "press c", "c → text"], steps
        assert times[2] - times[0] == 500, program.screen()

        # Nor do they if the screen has had no time to settle.
        times, steps = program.last_steps_after("x" * 30 + "g", 0.1, "c", added=30064, count=4)
        assert steps == ["press g", "hold", "press c", "gc → git"], program.screen()


def work_on_each_screen(count):
    """Returns the work that it takes to reach every kind of step and every page."""
    write_crowded(count)
    pathlib.Path("crowded.seq").write_text("press <Space>\nwait 500ms\npress <Space>aaaa!")
    with Program("crowded.keys", "--sequence", "crowded.seq") as program:
        program.expect("", "Step 0 of")
        tour = [(DOWN, f"Step {step} of") for step in range(1, program.step_count() + 1)]
        tour += [(RIGHT, "Came from"), (RIGHT, "hidden by"), (RIGHT, "[x] upper")]
        tour += [("t", "Type some keys"), (" ", "press <Space>")]
        return {text: program.work_for(keys, text) for keys, text in tour}


def scaling():
    """With 16 times the bindings, no screen takes anything like 16 × 16 times the work."""
    few, many = work_on_each_screen(500), work_on_each_screen(8000)
    slow = {text: (few[text], many[text]) for text in few if many[text] > 48 * few[text] + 0.1}
    assert not slow, f"seconds with 500 bindings and with 8,000: {slow}"


def work_on_fed_keys(count):
    """Returns the work that a burst of long remappings takes, for each thing that they can feed."""
    write_crowded(count)
    lines = ["plugin lower", "bind normal r run command", "bind normal m feed z"]
    lines += [f"bind normal {key.upper()} feed {key * 500}" for key in "zrm"]
    pathlib.Path("fed.keys").write_text("\n".join(lines))
    with Program("crowded.keys", "fed.keys") as program:
        program.expect("", "Press t")
        program.expect("t", "Type some keys")
        work, total = {}, 0
        for key, steps in [("Z", 502), ("R", 502), ("M", 1002)]:
            total += 30 * steps
            work[key] = program.work_for(key * 30, f"Step {total} of")
        return work


def long_remappings():
    """A fed key takes no more work for there being 16 times the bindings on other keys."""
    few, many = work_on_fed_keys(500), work_on_fed_keys(8000)
    slow = {key: (few[key], many[key]) for key in few if many[key] > 2 * few[key] + 0.03}
    assert not slow, f"seconds with 500 bindings and with 8,000: {slow}"


def work_on_each_key(count):
    """Returns the work that each kind of key takes, on each page, after many keys were typed."""
    lines = ["layers core", "modes normal", "timeout 200ms", "plugin core"]
    lines += ["bind normal gc run commit", "bind normal f feed gc", "bind normal l feed l"]
    lines += [f"bind normal x feed {'p' * 1000}"]
    pathlib.Path("typed.keys").write_text("\n".join(lines))

    with Program("typed.keys") as program:
        program.expect("", "Press t")
        program.expect("t", "Type some keys")
        program.expect("zzzzzx" * count, f"Step {count * 1012} of")

        work = {}
        for page, title in [("Steps", "you typed"), ("Keys", "Came from"), ("Report", "0 hidden")]:
            program.expect(click(program.screen().index(f" {page} ") + 1, 0), title)
            for keys in ["z", "gc", "f", "l", "g"]:  # The last is held until it times out.
                before = program.processor_time()
                for key in keys * 10:
                    os.write(program.terminal, key.encode())
                    program.settle(0.02)
                program.settle(0.3)
                work[page, keys] = program.processor_time() - before
        return work


def long_typing():
    """No key takes more work for coming after half a million steps than after 1,000."""
    few, many = work_on_each_key(1), work_on_each_key(500)
    slow = {kind: (few[kind], many[kind]) for kind in few if many[kind] > 2 * few[kind] + 0.02}
    assert not slow, f"seconds for ten of each, after a little typing and after a lot: {slow}"


demo()
large()
many_trials()
many_modes()
scaling()
quick_typing()
escapes()
typing_after_long_remappings()
long_remappings()
long_typing()
