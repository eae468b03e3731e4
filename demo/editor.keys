# The invented editor. A plugin that's earlier in `layers` wins.
layers  git-hunks quick-comment editor
modes   normal insert
timeout 500ms

plugin editor
bind normal i      run  edit.insert then insert
bind normal gg     run  cursor.top
bind normal dd     run  line.delete
bind normal dw     run  word.delete
bind normal s      run  char.change then insert
bind normal <C-n>  run  cursor.down
bind insert <Esc>  run  edit.leave then normal
bind insert jk     feed <Esc>
