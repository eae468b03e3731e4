# The shortcut that does nothing.
press g
wait 120ms
press c
wait 90ms
press c
wait 800ms

# Its alias does nothing either.
press <Space>
wait 150ms
press /
wait 800ms

# Typing, with a j that times out, and then jk to leave insert mode.
press i
wait 200ms
press j
wait 700ms
press j
wait 60ms
press k
wait 800ms

# The two plugins hand this one back and forth.
press <C-n>
wait 800ms

# This is still waiting at the end.
press d
