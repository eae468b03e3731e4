# Who Took That Keystroke

This terminal program helps the author of an editor plugin find out why her shortcut does nothing
once another plugin is installed. You give it each plugin's key bindings for an invented editor, and
a timed sequence of keys. It steps through the sequence and shows which plugin ended up with each
key. It also reports the bindings that get in each other's way.

## An example
The demo has an editor and two plugins, each with a file of bindings in demo/. The editor's file
says that the plugins are *layers*, of which the first is the highest:

    layers  git-hunks quick-comment editor

quick-comment has a shortcut `gcc`, which has stopped working:

    plugin quick-comment
    bind normal gcc       run  comment.line

git-hunks has a shorter one:

    plugin git-hunks
    bind normal gc     run  git.commit

The sequence in demo/complaint.seq begins by typing `gcc`. To step through it, build the program and
run it from this folder:

    stet build
    tmp/main demo/*.keys --sequence demo/complaint.seq

Press ↓ four times. git-hunks is the higher layer, so it takes `gc` before the second `c` comes:

    ╭ Steps ───────────────────────────────╮╭ Step 4 of 29 ────────────────────────╮
    │   0ms start                         ┃││Mode    normal                        │
    │   0ms press g                       ┃││Waiting nothing                       │
    │   0ms   hold                        ┃││                                      │
    │ 120ms press c                       ┃││git-hunks takes gc and runs           │
    │ 120ms   gc → git-hunks              ┃││git.commit.                           │
    │ 210ms press c                       ┃││demo/git-hunks.keys:3                 │
    │ 210ms   c → text                    ┃││                                      │
    │1010ms press <Space>                  ││Hidden                                │
    │1010ms   hold                         ││quick-comment gcc by git-hunks gc     │
    │1160ms press /                        ││quick-comment gcp by git-hunks gc     │

Press 1 to switch git-hunks off, and then ↓ twice to see `gcc` work. Press 1 again, and then → twice
to reach the report, whose first row says that `gcc` is hidden by `gc`. Press q to quit.

It's proved that no key is lost or used twice, that the winner follows the order of the layers, and
that playing always ends. Reading the files, timing what you type and drawing the screen are only
tested.
[What's proved, and what's tested](#whats-proved-and-whats-tested) has the whole list.

## Using it
Name your own files of bindings in place of the demo's. You can leave out `--sequence`, and type the
keys yourself.

| Key | What it does |
|-|-|
| ← → | Changes the page: Steps, Keys (who ended up with each), Report (bindings that are in trouble) or Plugins |
| ↑ ↓, Home, End, Page Up, Page Down | Moves through the steps or rows |
| Tab | Moves to a step's details, to scroll them |
| Enter | Goes to the step that took a key, or plays a report row's demonstration or trial |
| 1 to 9, or Space on the Plugins page | Switches a plugin off or on |
| t | Sends your own keys to the editor, with their real timing, until Ctrl-T |
| Esc | Goes back to the sequence from the file |
| q, Ctrl-C | Quits |

Keys that a remapping fed are marked with `↻`, and those that it sent with `⇒`.

While any plugin is off, a line above every page says how many are, and names those that fit. An
empty report then says that it speaks only of the plugins that are on.

## Files of bindings
You can give any number of files, in any order. Between them they need one each of `layers`, `modes`
and `timeout`. This file is complete by itself:

    # Each plugin is a layer, and the first is the highest. The editor starts in the first mode.
    layers  quick-comment editor
    modes   normal insert
    timeout 500ms

    plugin editor
    bind normal i      run  edit.insert then insert
    bind insert <Esc>  run  edit.leave then normal

    plugin quick-comment
    bind normal gcc       run  comment.line
    bind normal <Space>/  feed gcc
    bind normal n         send nzz

`run` names a command, and `then` switches the mode. `feed` is a remapping, whose keys go back in
for any plugin to take. So is `send`, but only the *base* may take its keys. That's the last name in
`layers`.

A comment takes a whole line, and a name in `layers` or `modes` can't begin with `#`. Here and in a
sequence, a line ends with LF, CRLF or a lone carriage return.

`bind *` binds the keys in every mode on the `modes` line, with `run`, `feed` or `send`.

    plugin editor
    bind *      <C-s>  run  file.save
    bind insert <C-s>  run  file.finish then normal

The second `bind` line is an *exception*: the same plugin binds the same keys for a named mode,
which takes the place of the `*` binding there. It can come first, or be in another file. Longer and
shorter shortcuts aren't exceptions, and nor is another plugin's binding, since the layers decide
between those. Wherever a `*` binding applies, it's played, shown and reported as if it had been
written for that mode, though the Plugins page counts its line once. `*` isn't itself a mode, so
it's refused in `modes`, after `then` and after `start`.

A key is a character, or one of `<Space>`, `<lt>` (for <), `<gt>`, `<Enter>`, `<Tab>`, `<BS>`,
`<Esc>`, `<Up>`, `<Down>`, `<Left>`, `<Right>`, `<Home>`, `<End>`, `<PageUp>`, `<PageDown>`,
`<Insert>`, `<Del>` and `<F1>` to `<F35>`. For Ctrl, Alt and Shift, write `<C-w>` or `<A-S-Left>`.

Any character that can be a key can also be written by its code, as in `<U+0E48>` or `<A-U+0E48>`.
That's how a key is shown if it has no width, like a Thai tone mark, or is blank, like a no-break
space. Control characters, marks that set the direction of text, and the line and paragraph
separators aren't keys in either spelling. Each character is a key of its own, so `é` differs from
`e` and an accent, `e<U+0301>`.

`<C-i>` and `<Tab>` are different keys here, and so are other such pairs, like `<C-m>` and
`<Enter>`, or `<S-1>` and `!`. A terminal sends the second of each pair, so the first can't be typed
with `t`.

## The sequence
A sequence presses keys and waits. `start` names the mode that it begins in, and is optional. Time
passes only in a `wait`. If you give `--sequence` more than once, only the last is played.

    start normal
    press gc
    wait 120ms
    press c<Esc>

## Who gets a key
- Of the current mode's bindings that match the first waiting keys and may take them, the highest
  layer wins, and within it the longest. If there's none, one key passes through as text.
- Keys are held while a longer shortcut could still win, until the timeout passes with no new key.
- No shortcut but the base's can include a sent key, in any position, or hold one. The base's may
  mix sent, fed and typed keys, and what it then feeds is open to every plugin. A sent key that the
  base doesn't take is text, also when the base is off or isn't loaded.
- **Vim differs here.** If a higher layer binds `gc` and a lower one binds `gcc`, then `gc` runs at
  once. Vim would wait for the second `c`.
- A remapping is stopped once it's sure to repeat for ever, or if one typed key would lead to more
  than 1,000 fed or sent keys. It then takes its keys and feeds nothing.

## The report
- A binding is *hidden* if a higher layer binds its keys or a prefix of them. It's *delayed* if its
  keys begin a higher layer's longer shortcut. Each row of the report speaks of one mode, so a `*`
  line that "can never run in visual mode" may work in the others.
- Sent keys can still run a hidden binding of the base. So while any `send` is on, its details say
  just that it can't be typed, and name the first remapping whose trial runs it, if one does.

The report also tries every remapping that isn't hidden, with the plugins that are on. Its *trial*
starts in its mode, presses its keys at once, and waits out the timeout.
- It's *runaway* if anything is stopped. The report blames the last remapping of another plugin in
  the first stop's chain, counting the stopped one, or else the one that was tried.
- Otherwise it's *diverted* if another plugin's binding takes keys while a binding below that one,
  and at least as long, also matches and may take them. The first to do so is blamed. In the demo,
  `<Space>/` is diverted by git-hunks' `gc`, and quick-comment's `gcc` loses. If the keys are meant
  for the base, the cure is to write `send` for `feed`.

Enter plays the trial, at the step that went wrong. A hidden or delayed binding's demonstration is
made in the same way as a trial.

The report can't know what an author meant, so a diverted remapping may be doing just what she
wanted. It also misses fed keys that a longer shortcut swallows, trouble that needs more typing, and
modes that can't be reached.

## Typing your own keys
Press `t` to send your own keys to the editor, and Ctrl-T to stop. What you typed isn't kept once
another sequence is shown, as it is after Esc, `t` or Enter on a row of the report.

A terminal sends some keys as several bytes, so two quick keys can't always be told from one. While
you type with `t`, bytes that come within 50ms of each other may be read together, and later ones
never join them.
- **Esc and a quick key are read as Alt and that key.** Quick keys can also spell another key, a
  click or the start of a paste. A paste is ignored.
- If the bytes make no key, as with Alt-] and a quick digit, a line above every page says that
  something wasn't recorded.
- A key that could begin a longer one, such as Esc, is shown 50ms late, but has the time when you
  pressed it.
- A key is timed when it's read, so one that arrives while another is being played or drawn is timed
  late.

## What's proved, and what's tested
These are proved for any bindings, timeout and sequence. The proofs begin once the files have been
read, and stop at the values that the screen draws. What's said of fed keys covers sent ones too.

**Binding in every mode**
- The bindings that are played and reported on are exactly those written for a named mode, and a
  copy of each `*` binding for every mode in which its plugin has no exception. A copy differs only
  in its mode, so all that follows covers it too. No mode is named `*`.
- In every mode, a `*` line's keys are won by its own plugin's binding of them, or by a higher
  layer, as long as its plugin is on and none of the keys was sent.

**Playing**
- Each key that was typed or fed in has been taken by exactly one binding, has passed as text, or is
  waiting. The Keys page's record of which step added it and which took it is right, and so are the
  mode and the waiting keys that are worked out for any step.
- Keys go to the binding that wins them under "Who gets a key", and are text only if there's none.
  The one exception is a remapping that's stopped. It also takes the fed keys that are waiting
  behind its shortcut, but never the typed ones.
- A binding's layer is its plugin's place in the list of layers, and the same bindings have the same
  winner in whatever order they were loaded.
- No sent key is part of a shortcut of any plugin but the base, or is held for one. The base is the
  last of the layers.
- Until the timeout, keys are held exactly when a longer shortcut could still win. So if they're
  taken before it, no later key could have changed the winner.
- Held keys are let go just as the timeout ends, counting from the last typed key. None is given up
  on sooner, or is still waiting later.
- A remapping that runs feeds just its own keys, ahead of the waiting ones. Only `then` changes the
  mode.
- Playing always ends, without a panic.
- At most 1,000 keys are fed in before a remapping takes another typed key. A remapping is stopped
  for feeding too many only if it would go over that.
- A chain is exactly the remappings that led to its key, in order, and each feeds the next one's
  first key.

**The report**
- A binding is listed as hidden exactly when no typed keys would make it the winner. No sequence
  then gives it a key, unless it belongs to the base and a `send` is on.
- A binding is listed as delayed exactly when it isn't hidden, and its keys begin a higher layer's
  longer shortcut.
- A hidden row blames the binding that wins the hidden one's keys. In its demonstration, the blamed
  binding is the first to take any keys.
- A delayed row blames a longer shortcut that causes the delay and isn't hidden itself. In its
  demonstration, the delayed binding is the first to take any keys, just as the timeout ends.
- A remapping is listed as runaway or diverted exactly when it isn't hidden, and its trial shows
  that by the rules above. The row has the first step that went wrong, and blames the binding that
  those rules name.

**The screen's state**
- The steps and the report are always those for the loaded timeout and the plugins that are on.
  Switching a plugin off removes all of its bindings and no others, however many are off.
- The keys and times that are recorded when you type with `t` give the same steps as they would in
  a file.

**These are only tested**
- That a remapping that's said to go on for ever really would. The proofs would allow any remapping
  to be stopped for that reason, and so to be listed as runaway. This is compared with a plain
  model.
- That each hold is listed as a step of its own.
- That the report lists nothing twice, and its order.
- That a trial presses the right keys in the right mode and waits out the timeout, which binding a
  diverted row says has lost, and which remapping a hidden row says runs it. These are compared with
  the plain model too.
- That `t` records the keys that you really typed, at the times when you typed them, and warns of
  what it leaves out.
- Reading the files, including the timeout, the layers, the spelling of keys and which lines are
  refused.
- That every key can be seen, and that what's shown for it reads back as the same key.
- Drawing: the wording of each step and chain, which step is selected, and what each key on your
  keyboard does. That includes the sign that a plugin is off, the Plugins page's counts, and what's
  cut from a row or from the report's details when they don't fit.
- The speed, which is given below.

Indexes and ranges outside the player are checked at run time, where they aren't proved. If such a
check fails, the program ends.

## Speed
These figures are rough, and depend on the machine.
- Loading 5,000 bindings and 20,000 keys takes under a second.
- A key that you type with `t` takes no more work after half a million steps than after a thousand.
- Playing 1,000 fed keys takes about 3ms, or 80ms if 5,000 bindings begin with each of them.
- The trials are played on loading, and whenever a plugin is switched. 2,500 short ones among 5,000
  bindings take about half a second in all, and one that feeds 1,000 keys adds about 7ms.
- A `*` line counts once for each mode, so those 5,000 take about 4s as `*` lines in six modes.
