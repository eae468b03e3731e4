# The other plugin.
plugin git-hunks
bind normal gc     run  git.commit
bind normal sh     run  hunk.stage
bind normal <C-n>  feed ]c
