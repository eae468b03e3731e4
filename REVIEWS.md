# Reviews

## 2027-01-07, after `bind *`
One small bug, in the timing of a typed `<Esc>`. I found none in `bind *`, in playing a sequence
from a file, or in the report.

### Bug: an `<Esc>` that's typed with `t` is timed 50ms late, which can change who takes it
    layers editor
    modes normal
    timeout 500ms
    plugin editor
    bind normal j<Esc> run a
    bind normal <Esc>k run b

Load that, press `t`, and then type:

| Keys | The right answer | What the program did |
|-|-|-|
| `j`, and Esc 470ms later | `j<Esc>` runs at 470ms | `j` timed out and was text, and `<Esc>` was shown as pressed at 520ms |
| Esc, and `k` 530ms later | `<Esc>` times out, and both are text | `k` was shown as pressed at 480ms, and `<Esc>k` ran |

README.md says that `t` sends keys "with their real timing", and rule 7 in NOTES.md says that they
play just as a file with the same keys and timing would. A file gives the right answers above, and
so does typing with `x` in place of Esc. Each happened three times out of three, with nothing else
being played. Any Esc that no key follows within 50ms is shown that much late, but the winner
changes only that close to the timeout.

### For the owner to decide
I tried each of these. The first four are gaps that README.md or NOTES.md names.
- **Should one plugin be able to make an exception to another's `*` line?** With vimrc's
  `bind * <C-s> run file.save` above git's `bind insert <C-s> run git.stage`, vimrc wins in insert
  mode, and git's binding is listed as hidden. The ticket can be read either way. This is the open
  question in NOTES.md.
- **Should the report list fed keys that a longer shortcut swallows?** If editor binds `d` and `w`,
  vimrc has `Q feed dw`, and git binds `dw`, then `Q` runs git's command. The report has no row for
  `Q`, only one for the delay to `d`. Yet this is a shortcut that another plugin has broken.
- **Should a stopped remapping take the fed keys behind it?** With `s feed l<Esc>` and `l feed l` in
  insert mode, `s` leaves the editor in insert mode. The details do show that `l` took `<Esc>`.
- **Is it all right for a slow key to change the next one's time?** With 5,000 shortcuts under
  `<Space>`, I typed a key that feeds 1,000 spaces, `g` 10ms later, and `c` 530ms after that. `g` was
  timed 50ms late, so `gc` ran in spite of a timeout of 500ms.
- **Should README.md warn that Esc and a quick key are read as Alt?** With `t`, Esc and then `k` 40ms
  later is the one key `<A-k>`, so `bind * <Esc> …` doesn't run. A terminal can't tell the two apart.
  Also, where a terminal does send Ctrl-Shift-A (as `ESC [97;6u`), it's recorded as `<C-a>`.
- **Should a typed sequence be kept?** Enter on a report row replaces it without a warning, and Esc
  then goes back to the file's sequence. There's no way to get the typed one back.

### What I tried
- 1,500 random keymaps, in the built program, against a model written for this review. They had `*`
  lines, exceptions, `feed` and `send`, shuffled files, and waits of 499ms and 500ms. Each was run
  again with a plugin off. The steps agreed as far as the first stop, and so did the report's rows,
  their order, and who's blamed for hiding, diverting and delaying.
- The ticket's refusals, and odd files: CRLF, a byte order mark, odd keys and spaces, a file given
  twice, a link and `<(…)`. A file that isn't UTF-8 is refused with its name but no line. Piping
  bindings to `/dev/stdin` is refused with an unclear "can't use the terminal".
- 48,000 random keys, clicks and resizes, down to 1x1, with long and wide names. Nothing panicked.
- Typing control keys, function keys and bad bytes, switching plugins during a demonstration, and
  scrolling the details of a remapping that feeds 900 keys.
- Size. 5,000 `*` lines in six modes loaded in 3s, and 3,000 trials that each feed 1,000 keys in 2s.
  40,000 bindings took 13s.

## 2027-01-07, a second look
This looked where the review above didn't: at what follows a stop, a step's details, the Keys page,
keys of other alphabets, and the terminal. Two bugs, both with unusual keys. I found none in who
wins a key that has been read. The program hasn't changed, so the bug and the questions above stand.

### Bug 1: a key that's an accent or a vowel mark isn't drawn, so its shortcut looks like another
Thai and Hindi keyboards have such keys, and README.md says that "a key is a character". Below,
`{0E48}` and `{0E49}` stand for those characters, which are Thai tone marks. Write the characters
themselves in the files.

    layers thai editor
    modes insert
    timeout 500ms
    plugin thai
    bind insert {0E48}า run tone.fix
    bind insert {0E49}  run tone.two
    plugin editor
    bind insert {0E49}  run other

Load that with the sequence `press {0E49}{0E48}`, and press End.

**The right answer:** each key can be seen and told from the others. SPEC.md says that a key that
hasn't been taken is "still visibly waiting", and rule 1 in NOTES.md says that it's shown so.

**What the program did:** it played them rightly, but left the keys out of what it drew.
- The details say `Waiting` with nothing after it, and " is held for a longer shortcut".
- "Still possible" says `thai า runs tone.fix`. That's a one-key shortcut, which nobody bound.
- Both presses are listed as just `press`, and the Keys page's Key column is blank for both.
- The report's row is `insert  editor  hidden by  thai`, with no keys. Only "To see it" has the key.

Neither mark is written to the terminal on the Steps or Keys page, so it isn't the font. A key typed
with `t` is blank too, for each of the nine Thai, Hindi, Arabic and Hebrew marks of no width that I
tried. `é`, `漢` and Hindi's U+093E are drawn.

### Bug 2: with `t`, Alt-] and a quick digit lose every key until you pause for about a second
    layers editor
    modes normal
    timeout 500ms
    plugin editor
    bind normal <A-]> run tab.next
    bind normal gc    run git.commit

Load that and press `t`. Type Alt-] (the bytes `ESC ]`), `1` 30ms later, and then `gc` ten times
with 200ms between keys.

**The right answer:** `<A-]>` runs, `1` is text, and each `gc` runs. A file with that timing plays
so, and rule 7 says that typing plays just as a file would. Rule 1 says that no key goes missing.
Even if the first two keys can't be told from a terminal's own message, the twenty after them can.

**What the program did:** it recorded none of the 22 keys, and gave no warning. The screen stayed at
"Step 0 of 0" and "Type some keys". Keys 600ms apart were lost too, and a key after a pause of 1.2s
was recorded.

Alt-Shift-P does the same. Each happened three times out of three with the digit at 30ms and at
45ms, and never at 70ms, so it takes fast fingers or a connection that bunches keys. Alt-[ and a
quick `1` lose both and the next key, and Alt-Shift-O and `1` lose both. Alt-[ and a quick `c` are
recorded as `<S-Right>`. The review above saw Esc and a key become Alt, but there nothing is lost.

### For the owner to decide
- **Should a second `--sequence` be refused?** `-s one.seq -s two.seq` plays only the second, and
  says nothing. A second `timeout` line is refused so that order never settles anything.
- **Should a file whose lines end in a lone CR be refused?** If it begins with a comment, all of it
  is taken for that comment. Its plugin has 0 bindings, and the report says that nothing clashes.
- **Should two spellings of an accented letter be one key?** A binding of `e` and U+0301 looks like
  `é`, but it's two keys, so `press é` is text. Likewise `❤️` is two keys, and the second is blank.

### What I tried
- 999 random keymaps, heavy in `feed` and `send`, in the built program, against a new model that
  goes on past each stop. All 26,331 steps agreed, with their mode, waiting keys, chains and rivals,
  and so did the Keys page. The model took the place of each stop from the program, and checked its
  reason: of 1,262 stops, none that was called endless ended within 6,000 more steps. Each of 1,641
  runaway rows blamed the right binding, and Enter went to the right step.
- With `t`: Alt with every ASCII key, held Alt keys, a paste, and 40 sequences that newer terminals
  send. Keys with Super or Meta, the Menu key and the keypad's centre key aren't recorded.
- SIGTERM, SIGHUP and SIGINT while a key was held each restored the terminal, and closing it ended
  the program. `NO_COLOR`, `LANG=C`, and an escape in a file's name did no harm.
- Timeouts and waits up to the largest that's accepted, 1,152,921,504,606,846ms. Nothing panicked.
- Moving through a report whose details keep changing height. The selected row stayed in view.
- Size. A sequence of 500,000 keys loaded in under a second, though it and a switch took 690 MB.
  500 plugins took 0.4s, and one loop through 1,000 remappings 7s. A trial that feeds 1,000 keys
  adds 13ms if another plugin takes each of them, where README.md says about 7ms.
