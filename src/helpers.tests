// Builds editors and sequences from short texts, in which a semicolon ends a line.
import ./editor { Editor }
import ./sequence { Sequence }
import ./source { File }

pub fn editor_of(lines: Str) -> Editor {
  settings = "layers mine theirs core;modes normal insert;timeout 500ms"
  editor.load([File { name: "test.keys", text: "{settings};{lines}".replace(";", "\n") }])
}

pub fn sequence_of(lines: Str) -> Sequence {
  sequence.load(File { name: "test.seq", text: lines.replace(";", "\n") }, ["normal", "insert"])
}
