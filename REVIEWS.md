# Reviews

## 2027-01-07, after `bind *`
One small bug, in the timing of a typed `<Esc>`. I found none in `bind *`, in playing a sequence
from a file, or in the report.

### Bug: an `<Esc>` that's typed with `t` is timed 50ms late, which can change who takes it
    layers editor
    modes normal
    timeout 500ms
    plugin editor
    bind normal j<Esc> run a
    bind normal <Esc>k run b

Load that, press `t`, and then type:

| Keys | The right answer | What the program did |
|-|-|-|
| `j`, and Esc 470ms later | `j<Esc>` runs at 470ms | `j` timed out and was text, and `<Esc>` was shown as pressed at 520ms |
| Esc, and `k` 530ms later | `<Esc>` times out, and both are text | `k` was shown as pressed at 480ms, and `<Esc>k` ran |

README.md says that `t` sends keys "with their real timing", and rule 7 in NOTES.md says that they
play just as a file with the same keys and timing would. A file gives the right answers above, and
so does typing with `x` in place of Esc. Each happened three times out of three, with nothing else
being played. Any Esc that no key follows within 50ms is shown that much late, but the winner
changes only that close to the timeout.

### For the owner to decide
I tried each of these. The first four are gaps that README.md or NOTES.md names.
- **Should one plugin be able to make an exception to another's `*` line?** With vimrc's
  `bind * <C-s> run file.save` above git's `bind insert <C-s> run git.stage`, vimrc wins in insert
  mode, and git's binding is listed as hidden. The ticket can be read either way. This is the open
  question in NOTES.md.
- **Should the report list fed keys that a longer shortcut swallows?** If editor binds `d` and `w`,
  vimrc has `Q feed dw`, and git binds `dw`, then `Q` runs git's command. The report has no row for
  `Q`, only one for the delay to `d`. Yet this is a shortcut that another plugin has broken.
- **Should a stopped remapping take the fed keys behind it?** With `s feed l<Esc>` and `l feed l` in
  insert mode, `s` leaves the editor in insert mode. The details do show that `l` took `<Esc>`.
- **Is it all right for a slow key to change the next one's time?** With 5,000 shortcuts under
  `<Space>`, I typed a key that feeds 1,000 spaces, `g` 10ms later, and `c` 530ms after that. `g` was
  timed 50ms late, so `gc` ran in spite of a timeout of 500ms.
- **Should README.md warn that Esc and a quick key are read as Alt?** With `t`, Esc and then `k` 40ms
  later is the one key `<A-k>`, so `bind * <Esc> …` doesn't run. A terminal can't tell the two apart.
  Also, where a terminal does send Ctrl-Shift-A (as `ESC [97;6u`), it's recorded as `<C-a>`.
- **Should a typed sequence be kept?** Enter on a report row replaces it without a warning, and Esc
  then goes back to the file's sequence. There's no way to get the typed one back.

### What I tried
- 1,500 random keymaps, in the built program, against a model written for this review. They had `*`
  lines, exceptions, `feed` and `send`, shuffled files, and waits of 499ms and 500ms. Each was run
  again with a plugin off. The steps agreed as far as the first stop, and so did the report's rows,
  their order, and who's blamed for hiding, diverting and delaying.
- The ticket's refusals, and odd files: CRLF, a byte order mark, odd keys and spaces, a file given
  twice, a link and `<(…)`. A file that isn't UTF-8 is refused with its name but no line. Piping
  bindings to `/dev/stdin` is refused with an unclear "can't use the terminal".
- 48,000 random keys, clicks and resizes, down to 1x1, with long and wide names. Nothing panicked.
- Typing control keys, function keys and bad bytes, switching plugins during a demonstration, and
  scrolling the details of a remapping that feeds 900 keys.
- Size. 5,000 `*` lines in six modes loaded in 3s, and 3,000 trials that each feed 1,000 keys in 2s.
  40,000 bindings took 13s.
