# Notes

## Open questions
- **Does a higher layer's short shortcut beat a lower layer's longer one?** SPEC.md says that the
  winner follows the layer order, and also that keys are held while a longer shortcut is possible.
  Here the layer comes first: if a higher layer binds `gc`, it runs at once, and a lower layer's
  `gcc` is hidden. Vim would wait for the second `c`.
- **What becomes of the keys of a remapping that's stopped?** SPEC.md allows a key only three
  fates, and being dropped isn't one. So the binding that's stopped consumes them, and feeds nothing.

## Rules that must always hold
1. No key goes missing or is used twice. Each is consumed by one binding, passed through as text,
   or still shown as waiting.
2. The highest layer that matches gets the keys, in whatever order the files were given.
3. Keys are held only while a longer shortcut could still win, and never past the timeout.
4. A remapping can't hang the program. One that keeps expanding is stopped, its chain is shown, and
   the keys that I typed after it still count.
5. The report lists a binding as hidden exactly when no keys can make it run, and its sequence shows
   who takes those keys.
