# Notes

## Open questions
- Should a mark that sets the direction of text, such as U+200E, be a key? Some keyboards have one.
  Files refuse these marks, so the ticket has them refuse the codes too, and one that was recorded
  couldn't be copied to a file, against rule 13. So here it makes no key, and typing it gives the
  warning. That also goes for the line and paragraph separators.

## Rules that must always hold
1. No key goes missing or is used twice. Each is consumed by one binding, passed through as text,
   or still shown as waiting.
2. Of the bindings that match some keys and may take them, the highest layer gets them, in whatever
   order the files were given.
3. Keys are held only while a longer shortcut could still win, and never past the timeout.
4. A remapping can't hang the program. One that keeps expanding is stopped, its chain is shown, and
   the keys that I typed after it still count. A loop is called endless only if it is.
5. The report lists a binding as hidden exactly when no keys but sent ones can make it run, and its
   sequence shows who takes its keys. It lists every delayed binding too.
6. What the screen shows goes by the timeout in the files, and by just the plugins that are on.
7. What I type plays just as a file with the same keys and timing would, however much I typed
   before. What I typed earlier doesn't change a key's recorded time, or slow the answer to it.
8. No page shows me an answer with a plugin off without telling me that one is off.
9. No sent key is part of a shortcut of any plugin but the base, or is held for one.
10. A remapping is listed as runaway or diverted exactly when its trial shows it.
11. In each mode where a `*` binding applies, it behaves just as if it had been written for that
    mode. It applies in every mode in which its plugin doesn't bind the same keys by name.
12. A key that I type 100ms or more after the one before is recorded, at the time when I pressed it,
    whatever that one was. If what I type makes no key, the screen says that something wasn't
    recorded.
13. Every key that's shown can be seen, and what's shown reads back from a file as the same key.

## Other rules
- A higher layer's short shortcut beats a lower layer's longer one, at once.
- A key that comes exactly at the timeout is too late. The timeout counts from the last typed key.
- After a timeout nothing waits again, not even the keys that a remapping then feeds in.
- Fed keys go ahead of the waiting ones, and any plugin may take or remap them.
- Sent keys are fed keys that only the base may take. Every other rule here about fed keys covers
  them too. The base is the last name in `layers`, even if it's off or isn't loaded.
- A key that nothing binds is text in every mode.
- Keys that are held when the sequence ends stay waiting. End it with a `wait` to see the timeout.
- A remapping that's stopped consumes its keys and feeds nothing. It also takes the fed keys that
  are waiting behind it: if `s` feeds `l<Esc>` and `l` loops, `<Esc>` goes to `l`.
- The count of 1,000 fed keys starts again whenever a remapping takes a typed key, and only then.
- If a shortcut's keys came from different places, its chain follows the first of them, and so does
  its mark, `↻` or `⇒`.
- A step's details say that only the base could take the keys if a sent key is among those that it
  holds, gives up on or matches, or if one is text or keeps a binding from matching. A binding that
  may not take the keys isn't listed there, and nor does it hide one of the base's there.
- A loop may go round a few times before it's stopped, since a longer shortcut could still end it.
  How often depends on the longest shortcut of the plugins that are on, in any mode.
- The report's rows come in the order hidden, runaway, diverted, delayed, and then by layer, mode
  and keys. A remapping that's runaway or diverted, and also delayed, has both rows.
- A runaway remapping blames the last remapping of another plugin in the first stop's chain,
  counting the stopped one, or else itself. A diverted one blames the first binding that diverts it,
  and of those that lost, names the highest and then the longest. Enter goes to that step.
- While any `send` is on, even a hidden one, the details of a hidden binding of the base say that it
  can't be typed. They name the first remapping, by layer, mode and keys, whose trial runs it. A
  remapping that's only stopped in a trial hasn't run.
- A demonstration starts in its binding's mode. The report doesn't ask whether that mode can be
  reached.
- Whatever file order would have to settle is refused: a second `layers`, `modes` or `timeout` line,
  a plugin that isn't in `layers`, or a plugin that binds the same keys twice in a mode, or twice for
  `*`. A plugin that's in `layers` needn't be loaded.
- A `*` line that has an exception in every mode does nothing. It still counts once on the Plugins
  page, and a second one with its keys is still refused.
- Only a `*` by itself, where a mode is expected, means every mode. A plugin, a command or a key can
  be `*`, and a mode's name can contain one.
- Switching a plugin replays the whole sequence, even a typed one, and goes back to the first row
  of the Keys and Report pages.
- A row of the Report, the Keys page or the steps is cut only if it's too long by itself. It gives up
  its padding first, then plugins' names down to eight columns, then what a binding feeds or runs,
  and last its keys and modes. Each cut is marked with `…`.
- At 80x24 the Report shows five rows, or all if there are fewer. If the details would crowd those
  out, each gets one line: long keys lose their end, and a long path its start, so the bindings'
  files and lines stay in view. A hidden row's first sentence loses its cause before its mode.
- A mistake in a file is reported with its line, and the program exits with 1.
- A comment takes a whole line, since # is also a key. So a name in `layers` or `modes` that begins
  with # is refused.
- Times are whole milliseconds.
- Names of keys ignore case, and so does a letter with Ctrl. `<S-a>` is `A`, in any alphabet.
- A key's code may have any number of hex digits in a file. It's shown with at least four.
- `<C-i>` and `<Tab>` are different keys, as are the other pairs that a terminal can't tell apart,
  so neither hides the other.
- Typing with `t` starts a new sequence in the first mode, which lasts from the first key until
  Ctrl-T. Ctrl-T and Ctrl-C can't be typed into it, and a paste is ignored.
- What makes no key is left out, and isn't split into keys. That includes a key with Super or Meta.
  The warning counts how often, and stays for as long as the typed sequence is shown.
- A key of several bytes, or Esc and a quick key that are read as Alt, has the first byte's time.
