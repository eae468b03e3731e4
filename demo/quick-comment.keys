# Her plugin, which works until git-hunks is installed.
plugin quick-comment
bind normal gcc       run  comment.line
bind normal gcp       run  comment.paragraph
bind normal <Space>/  feed gcc
bind normal ]c        feed <C-n>
