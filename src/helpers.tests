// Builds files, editors and apps from short texts, in which a semicolon ends a line.
import ./app { App }
import ./binding { Binding }
import ./editor { Editor }
import ./report { Finding }
import ./sequence { Sequence }
import ./source { File }

pub fn file_of(name: Str, lines: Str) -> File { File { name, text: lines.replace(";", "\n") } }

pub fn sequence_of(lines: Str) -> Sequence {
  sequence.load(file_of("test.seq", lines), ["normal", "insert"])
}

// `lines` is the sequence.
pub fn app_of(loaded: Editor, lines: Str = "") -> App {
  App.new(loaded, sequence.load(file_of("test.seq", lines), loaded.modes))
}

// Loads a file that has its own layers, modes and timeout.
pub fn editor_from_file(lines: Str, name: Str = "test.keys") -> Editor {
  editor.load([file_of(name, lines)])
}

// Loads some bindings, with the usual layers and modes.
pub fn editor_of(lines: Str, timeout_ms: Int = 500) -> Editor {
  editor_from_file("layers mine theirs core;modes normal insert;timeout {timeout_ms}ms;{lines}")
}

// mine's gc hides theirs' gcc and diverts x, and a and b feed each other.
pub fn sample_editor(timeout_ms: Int = 500) -> Editor {
  lines = "plugin core;bind normal i run enter then insert;bind normal gg run top;"
    + "plugin theirs;bind normal gcc run comment;bind normal x feed gcc;bind normal a feed b;"
    + "plugin mine;bind normal gc run commit;bind normal b feed a"
  editor_of(lines, timeout_ms)
}

// The editor always has three bindings of its own, one of them for `*`. Each text is another file.
pub fn modal_editor(texts: [Str], modes: Str = "normal insert visual") -> Editor {
  base = "layers vimrc git editor;modes {modes};timeout 500ms;plugin editor;"
    + "bind normal i run edit.insert then insert;bind normal v run edit.select then visual;"
    + "bind * <Esc> run edit.leave then normal"
  editor.load([file_of("editor.keys", base)] + texts.map(text => file_of("more.keys", text)))
}

const demo_files: [(Str, Str)] = embed "../demo/"

// The demo's three files of bindings.
pub fn demo_editor() -> Editor {
  bindings = demo_files.filter(((name, _)) => name.ends_with(".keys"))
  editor.load(bindings.map(((name, text)) => File { name, text }))
}

// The lines of the demo's sequence.
pub fn complaint() -> Str {
  demo_files.first_where(((name, _)) => name == "complaint.seq")?.1 else panic("it's in demo/")
}

// Each plugin's bindings are listed as in "Y feed y$, ds", where keys by themselves run a command.
// The editor always has six of its own.
pub fn vim_with(vimrc: Str, surround: Str = "", base: Str = "") -> Editor {
  var files: List<File> = [
    file_of("vim.keys", "layers vimrc surround editor;modes normal;timeout 500ms"),
  ]
  lists: List<(Text, Text)> = [
    ("vimrc", vimrc),
    ("surround", surround),
    ("editor", "n, zz, ;, :, dw, y$, {base}"),
  ]
  for (plugin, list) in lists {
    lines = list.split_text(", ").filter(item => not item.is_empty()).map(item => {
      "bind normal {item}{if item.has(' ') { "" } else { " run command" }}"
    })

    // A semicolon is a key here.
    files.push(File { name: "{plugin}.keys", text: "plugin {plugin}\n{lines.join("\n")}" })
  }

  editor.load(files)
}

pub fn loser_in(finding: Finding) -> Binding? {
  if finding.trouble is :diverted(_, loser) { loser } else { none }
}

pub fn runner_in(finding: Finding) -> Binding? {
  if finding.trouble is :hidden(runner) { runner } else { none }
}

// For generated tests. With so few letters and layers, the bindings often collide.
pub type Letter = a | b | c
pub type Mode = normal | insert
pub type Plugin = mine | theirs | core
pub type Word = one(Letter) | two(Letter, Letter) | three(Letter, Letter, Letter)
pub type Effect = stay | switch(Mode) | feed(Word) | send(Word)
pub data Rule { plugin: Plugin, mode: Mode?, word: Word, effect: Effect }  // No mode stands for *.

pub fn Rule.mode_word(self) -> Text { @mode?.name else "*" }

pub fn Word.letters(self) -> Text {
  match self {
    :one(x) => x.name
    :two(x, y) => "{x.name}{y.name}"
    :three(x, y, z) => "{x.name}{y.name}{z.name}"
  }
}

// The loader refuses a plugin that binds the same keys twice.
pub fn without_repeats(rules: [Rule]) -> List<Rule> {
  var kept = List<Rule>()
  for rule in rules {
    if not kept.any(other => Rule { ..other, effect: rule.effect } == rule) { kept.push(rule) }
  }

  kept
}

// Returns the rules that act in this mode, as they'd be written for it.
pub fn acting_in(rules: [Rule], mode: Mode) -> List<Rule> {
  named = rules.filter(rule => rule.mode == mode)
  general = rules.filter(rule => {
    rule.mode is none
      and not named.any(other => (other.plugin, other.word) == (rule.plugin, rule.word))
  })

  named + general.map(rule => Rule { ..rule, mode })
}

pub fn written_out(rules: [Rule]) -> List<Rule> {
  Mode.all.flat_map(mode => acting_in(rules, mode))
}

pub fn editor_with(rules: [Rule]) -> Editor {
  lines = rules.map(rule => {
    action: Text = match rule.effect {
      :stay => "run command"
      :switch(mode) => "run command then {mode.name}"
      :feed(word) => "feed {word.letters()}"
      :send(word) => "send {word.letters()}"
    }

    "plugin {rule.plugin.name};bind {rule.mode_word()} {rule.word.letters()} {action}"
  })

  editor_of(lines.join(";"))
}
