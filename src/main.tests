// These tests run the real main on a fake terminal. Time is simulated, so waiting takes no time.
import sockets { FakeSignals }
import system { FakeDisk, FakeEnv, FakeLog, FakeStdin, FakeStdout }
import unix { FakeTerminal }
import ./screens { last_screen_in }

fn disk_with_files() -> FakeDisk {
  var disk = FakeDisk.new()
  disk.files["a.keys"] = copy "layers mine core\nmodes normal\ntimeout 500ms".bytes
  disk.files["b.keys"] = copy "plugin mine\nbind normal x run cut".bytes
  disk.files["c.seq"] = copy "press x".bytes
  disk
}

with Env = FakeEnv { vars: Map(), arguments: ["b.keys", "a.keys", "--sequence", "c.seq"] },
  Fs, Disk = disk_with_files(),
  Log = FakeLog.new(),
  Signals = FakeSignals.new(),
  Stdin = FakeStdin { input: [], stays_open: true },
  Stdout, Console = FakeStdout.new(),
  Terminal = FakeTerminal.new()

test "q quits, and the terminal is put back" {
  // If the q were lost, the program would rightly keep running.
  run_as_written()
  Stdin.after(2s, "q")
  expect main() == 0 and Terminal.mode is :normal
  expect Stdout.out.contains("Step 0 of 2")
}

test "Ctrl-C isn't a success, and still quits while keys go to the editor" {
  run_as_written()
  Stdin.after(1s, each("\x03", "t\x03"))
  expect main() == 130
}

test "the sequence is played with the timeout from the files" {
  run_as_written()
  Fs.files["a.keys"] = copy "layers mine core\nmodes normal\ntimeout 73ms".bytes
  Fs.files["b.keys"] = copy "plugin mine\nbind normal xy run cut".bytes
  Fs.files["c.seq"] = copy "press x\nwait 100ms".bytes
  Stdin.after(1s, "q")
  expect main() == 0 and Stdout.out.contains("73ms")
}

test "with no sequence, the editor starts in its first mode" {
  run_as_written()
  Env.arguments = ["a.keys"]
  Fs.files["a.keys"] = copy "layers mine\nmodes roaming editing\ntimeout 500ms".bytes
  Stdin.after(1s, "q")
  expect main() == 0 and Stdout.out.contains("roaming") and not Stdout.out.contains("editing")
}

test "of two sequences, only the last is played" {
  run_as_written()
  (options, key) = each(
    (["--sequence", "a.seq", "--sequence", "b.seq"], "b"),
    (["--sequence", "b.seq", "-s", "a.seq"], "a"),
  )

  Env.arguments = ["a.keys"] + options.map(option => "{option}")
  Fs.files["a.seq"] = copy "press a".bytes
  Fs.files["b.seq"] = copy "press b".bytes
  Stdin.after(1s, "q")
  expect main() == 0
  expect last_screen_in(Stdout.out).rows_with("press") == ["0ms press {key}"]
}

test "the terminal is put back after SIGTERM" {
  run_as_written()  // If the signal were lost, the program would rightly keep running.
  Signals.after(1s, :term)
  _ = main()
  expect Terminal.mode is :normal and Signals.exit_signal == :term
}

test "it says so if there's no terminal" {
  Terminal.attached = false
  expect main() == 1 and Log.lines.any(line => line.contains("can't use the terminal"))
}

test "a mistake in a file is reported with its place" {
  Fs.files["c.seq"] = copy "\npress <Ecs>".bytes
  Stdin.after(1s, "q")
  expect main() == 1 and Log.lines == ["keystroke: c.seq:2: there's no key <Ecs>"]
}

test "a code that isn't a key's is reported with its place" {
  code = each("<U+001B>", "<U+D800>", "<U+110000>", "<U+>")
  (file, text) =
    each(("b.keys", "plugin mine\nbind normal {code} run a"), ("c.seq", "\npress {code}"))
  Fs.files[file] = copy text.bytes
  Stdin.after(1s, "q")
  expect main() == 1 and Log.lines == ["keystroke: {file}:2: there's no key {code}"]
}

test "a file that's missing is reported" {
  _ = Fs.files.swap_remove("a.keys")
  Stdin.after(1s, "q")
  expect main() == 1 and Log.lines.any(line => line.contains("a.keys"))
}

test "a file that isn't UTF-8 is reported with no line" {
  Fs.files["l.keys"] = [0xe9]
  Env.arguments = ["a.keys", "l.keys"]
  if each(false, true) { Env.arguments.insert(1, "--sequence") }
  Stdin.after(1s, "q")
  expect main() == 1 and Log.lines == [`keystroke: "l.keys": it isn't UTF-8 text`]
}

test "with no arguments, it exits with 2" {
  Env.arguments = []
  expect main() == 2
}

test "a comment after the layers or the modes is refused" {
  (text, place) = each(
    ("layers mine core # highest first\nmodes normal", "a.keys:1"),
    ("layers mine core\nmodes normal insert #two", "a.keys:2"),
  )

  Fs.files["a.keys"] = copy "{text}\ntimeout 500ms".bytes
  Stdin.after(1s, "q")
  expect main() == 1
  expect Log.lines
    == ["keystroke: {place}: a name can't begin with #. A comment takes a whole line"]
}

test "a send with no keys, or with a mode after them, is refused" {
  Fs.files["b.keys"] = copy "plugin mine\nbind normal Y send{each("", " y$ then normal")}".bytes
  Stdin.after(1s, "q")
  expect main() == 1
  expect Log.lines is [line]
    and line.starts_with("keystroke: b.keys:2: expected")
    and line.ends_with("or `bind MODE KEYS send KEYS`")
}

test "* is refused as the name of a mode" {
  not_a_mode = "* isn't one of the modes: normal"
  (file, text, message) = each(
    (
      "a.keys",
      "layers mine\nmodes normal *\ntimeout 500ms",
      "a mode can't be named *. In a `bind` line, that stands for every mode",
    ),
    ("b.keys", "plugin mine\nbind normal x run edit.cut then *", not_a_mode),
    ("c.seq", "\nstart *", not_a_mode),
  )

  Fs.files[file] = copy text.bytes
  Stdin.after(1s, "q")
  expect main() == 1 and Log.lines == ["keystroke: {file}:2: {message}"]
}

test "a second * line with the same keys is refused" {
  Fs.files["b.keys"] =
    copy "plugin core\nbind * <Esc> run edit.leave then normal\nbind * <Esc> run edit.cancel".bytes
  Stdin.after(1s, "q")
  expect main() == 1
  expect Log.lines == ["keystroke: b.keys:3: core already binds these keys, at b.keys:2"]
}
