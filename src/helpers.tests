// Builds editors and sequences from short texts, in which a semicolon ends a line.
import ./editor { Editor }
import ./sequence { Sequence }
import ./source { File }

pub fn editor_of(lines: Str, timeout_ms: Int = 500) -> Editor {
  settings = "layers mine theirs core;modes normal insert;timeout {timeout_ms}ms"
  editor.load([File { name: "test.keys", text: "{settings};{lines}".replace(";", "\n") }])
}

pub fn sequence_of(lines: Str) -> Sequence {
  sequence.load(File { name: "test.seq", text: lines.replace(";", "\n") }, ["normal", "insert"])
}

// Each plugin's bindings are listed as in "Y feed y$, ds", where keys by themselves run a command.
// The editor always has six of its own.
pub fn vim_with(vimrc: Str, surround: Str = "", base: Str = "") -> Editor {
  settings = "layers vimrc surround editor\nmodes normal\ntimeout 500ms"
  var files: List<File> = [File { name: "vim.keys", text: settings }]
  lists: List<(Text, Text)> = [
    ("vimrc", vimrc),
    ("surround", surround),
    ("editor", "n, zz, ;, :, dw, y$, {base}"),
  ]
  for (plugin, list) in lists {
    lines = list.split_text(", ").filter(item => not item.is_empty()).map(item => {
      "bind normal {item}{if item.has(' ') { "" } else { " run command" }}"
    })

    files.push(File { name: "{plugin}.keys", text: "plugin {plugin}\n{lines.join("\n")}" })
  }

  editor.load(files)
}

// For generated tests. With so few letters and layers, the bindings often collide.
pub type Letter = a | b | c
pub type Mode = normal | insert
pub type Plugin = mine | theirs | core
pub type Word = one(Letter) | two(Letter, Letter) | three(Letter, Letter, Letter)
pub type Effect = stay | switch(Mode) | feed(Word) | send(Word)
pub data Rule { plugin: Plugin, mode: Mode?, word: Word, effect: Effect }  // No mode stands for *.

pub fn Rule.mode_word(self) -> Text { @mode?.name else "*" }

pub fn Word.letters(self) -> Text {
  match self {
    :one(x) => x.name
    :two(x, y) => "{x.name}{y.name}"
    :three(x, y, z) => "{x.name}{y.name}{z.name}"
  }
}

// The loader refuses a plugin that binds the same keys twice.
pub fn without_repeats(rules: [Rule]) -> List<Rule> {
  var kept = List<Rule>()
  for rule in rules {
    if not kept.any(other => Rule { ..other, effect: rule.effect } == rule) { kept.push(rule) }
  }

  kept
}

// Returns the rules that act in this mode, as they'd be written for it.
pub fn acting_in(rules: [Rule], mode: Mode) -> List<Rule> {
  named = rules.filter(rule => rule.mode == mode)
  general = rules.filter(rule => {
    rule.mode is none
      and not named.any(other => (other.plugin, other.word) == (rule.plugin, rule.word))
  })

  named + general.map(rule => Rule { ..rule, mode })
}

pub fn written_out(rules: [Rule]) -> List<Rule> {
  Mode.all.flat_map(mode => acting_in(rules, mode))
}

pub fn editor_with(rules: [Rule]) -> Editor {
  lines = rules.map(rule => {
    action: Text = match rule.effect {
      :stay => "run command"
      :switch(mode) => "run command then {mode.name}"
      :feed(word) => "feed {word.letters()}"
      :send(word) => "send {word.letters()}"
    }

    "plugin {rule.plugin.name};bind {rule.mode_word()} {rule.word.letters()} {action}"
  })

  editor_of(lines.join(";"))
}
