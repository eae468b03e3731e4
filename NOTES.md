# Notes

## Rules that must always hold
1. No key goes missing or is used twice. Each is consumed by one binding, passed through as text,
   or still shown as waiting.
2. Of the bindings that match some keys and may take them, the highest layer gets them, in whatever
   order the files were given.
3. Keys are held only while a longer shortcut could still win, and never past the timeout.
4. No sent key is part of a shortcut of any plugin but the base, or is held for one.
5. In each mode where a `*` binding applies, it behaves just as if it had been written for that
   mode. It applies in every mode in which its plugin doesn't bind the same keys by name.
6. A remapping can't hang the program. One that keeps expanding is stopped, its chain is shown, and
   the keys that I typed after it still count. A loop is called endless only if it is.
7. The report lists a binding as hidden exactly when no keys but sent ones can make it run, and its
   sequence shows who takes its keys. It lists every delayed binding too. It lists a remapping as
   runaway or diverted exactly when its trial shows it.
8. What the screen shows goes by the timeout in the files, and by just the plugins that are on. No
   page shows me an answer with a plugin off without telling me that one is off.
9. What I type plays just as a file with the same keys and timing would. A key that comes 100ms or
   more after the one before is recorded, at the time when I pressed it. Whatever I typed earlier,
   and however much, it doesn't change that time or slow the answer. If what I type makes no key,
   the screen says that something wasn't recorded. A mark that sets the direction of text, or a line
   or paragraph separator, makes no key.
10. Every key that's shown can be seen, and what's shown reads back from a file as the same key.

## Other rules
These are the rules that neither SPEC.md nor README.md gives. Fed keys include sent ones.

### Files
- Whatever file order would have to settle is refused: a second `layers`, `modes` or `timeout` line,
  a plugin that isn't in `layers`, or a plugin that binds the same keys twice in a mode, or twice
  for `*`. A plugin that's in `layers` needn't be loaded.
- A mistake in a file is reported with its line, and the program exits with 1. A file that's missing
  or isn't UTF-8 is reported with no line. After a mistake on the command line, it exits with 2.
- A `*` line that has an exception in every mode does nothing.
- Only a `*` by itself, where a mode is expected, means every mode. A plugin, a command or a key can
  be `*`, and a mode's name can contain one.
- Times are whole milliseconds.
- Names of keys ignore case, and so does a letter with Ctrl. `<S-a>` is `A`, in any alphabet.
- A key's code may have any number of hex digits in a file. It's shown with at least four.

### Playing
- A key that comes exactly at the timeout is too late.
- After a timeout nothing waits again, not even the keys that a remapping then feeds in.
- Keys that are held when the sequence ends stay waiting. End it with a `wait` to see the timeout.
- A loop may go round a few times before it's stopped, since a longer shortcut could still end it.
  How often depends on the longest shortcut of the plugins that are on, in any mode.
- If a shortcut's keys came from different places, its chain follows the first of them, and so does
  its mark, `↻` or `⇒`.

### The report
- The rows come in the order hidden, runaway, diverted, delayed, and then by layer, mode and keys. A
  remapping that's runaway or diverted, and also delayed, has both rows.
- Of the bindings that lose to a diverted remapping's culprit, the highest is named, and then the
  longest.
- Even a hidden `send` makes a hidden binding of the base one that "can't be typed". The remapping
  that's said to run it is the first by layer, mode and keys. A remapping that's only stopped in a
  trial hasn't run.

### The screen
- A step's details say that only the base could take the keys if a sent key is among those that it
  holds, gives up on or matches, or if one is text or keeps a binding from matching. A binding that
  may not take the keys isn't listed there, and nor does it hide one of the base's there.
- Switching a plugin replays the whole sequence, even a typed one, and goes back to the first row
  of the Keys and Report pages.
- A row of the Report, the Keys page or the steps is cut only if it's too long by itself. It gives
  up its padding first, then plugins' names down to eight columns, then what a binding feeds or
  runs, and last its keys and modes. Each cut is marked with `…`.
- At 80x24 the Report shows five rows, or all if there are fewer. If the details would crowd those
  out, each gets one line: long keys lose their end, and a long path its start, so the bindings'
  files and lines stay in view. A hidden row's first sentence loses its cause before its mode.

### Typing
- Typing with `t` starts a new sequence in the first mode, which lasts from the first key until
  Ctrl-T. Ctrl-T and Ctrl-C can't be typed into it.
- What makes no key is left out, and isn't split into keys. That includes a key with Super or Meta.
  The warning counts how often, and stays for as long as the typed sequence is shown.
- A key of several bytes, or Esc and a quick key that are read as Alt, has the first byte's time.
