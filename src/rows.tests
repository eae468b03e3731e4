// What each page cuts from a row that's too long.
import ./helpers { app_of, editor_from_file }
import ./screens { end, screen_after, to_keys, to_report }

const treesitter = "layers nvim-treesitter-textobjects nvim-treesitter-refactor;"
  + "modes normal operator-pending operator-visual;timeout 500ms;"
  + "plugin nvim-treesitter-textobjects;"
  + "bind operator-pending <Space><C-w> run select;bind operator-visual <Space><C-w> run select;"
  + "plugin nvim-treesitter-refactor;"
  + "bind operator-pending <Space><C-w>h run left;bind operator-visual <Space><C-w>h run left;"
  + "bind operator-pending <Space><C-w>l run right;bind normal <C-S-PageDown> run refactor.next"

test "the report keeps modes and keys whole, and shortens long plugins' names" {
  screen = screen_after(app_of(editor_from_file(treesitter)), to_report)
  rows = screen.rows_with("hidden by").map(row => row.words().map(word => "{word}"))
  expect rows.map(row => "{row[0]} {row[2]} {row[6]}") == [
    "operator-pending <Space><C-w>h <Space><C-w>",
    "operator-pending <Space><C-w>l <Space><C-w>",
    "operator-visual <Space><C-w>h <Space><C-w>",
  ]

  expect rows.all(row => [row[1], row[5]].all(name => {
    name.starts_with("nvim-tr") and name.ends_with("…")
  }))
}

test "the Keys page and the steps show a long key whole" {
  app = app_of(editor_from_file(treesitter), "press <C-S-PageDown>")
  expect screen_after(app, to_keys).rows_with("typed")
    == ["0ms <C-S-PageDown> typed nvim-treesitter-r… <C-S-PageDown> runs refactor.next"]

  feeding = app_of(editor_from_file("{treesitter};bind normal x feed <C-S-PageDown>"), "press x")
  expect screen_after(feeding, "").rows_with("→")
    == ["0ms x → nvim-tree… ↻ <C-S-PageDown>", "0ms <C-S-PageDown> → nvim-treesitt…"]
}

// `whole` is the row with nothing cut or padded. A word that begins with P or Q is a plugin's name,
// and a last word that begins with F is what a binding feeds or runs.
fn check_row(row: Str, whole: Str, room: Int) {
  (shown, words) = (row.words().list(), whole.words().list())
  expect shown.size == words.size

  (excess, last) = (whole.char_count() - room, words[words.size - 1])
  spare_in_names = words.sum(word => if word[0] is 'P' | 'Q' { max(word.size - 8, 0) } else { 0 })
  spare_in_action = if last[0] == 'F' { last.size - 1 } else { 0 }

  for i, word in words {
    is_whole = shown[i] == word
    expect is_whole or (shown[i].strip_suffix("…") is some(start) and word.starts_with(start))
    match word[0] {
      'P' | 'Q' => {
        expect is_whole or (excess > 0 and shown[i].char_count() >= 8)
        if excess >= spare_in_names { expect shown[i].char_count() <= 8 }
      }
      'F' if i == words.size - 1 => expect is_whole or excess > spare_in_names
      else => expect is_whole or excess > spare_in_names + spare_in_action
    }
  }
}

type WordSize = Int where 1 <= it <= 30
type WideScreen = Int where 80 <= it <= 130

test "a row is cut only if it's too long, first in plugins' names, and last in keys and modes" (
  names: (WordSize, WordSize),
  sizes: (WordSize, WordSize, WordSize, WordSize),
  columns: WideScreen,
) {
  (upper, lower) = ("P".repeat(names.0), "Q".repeat(names.1))
  (mode, short, fed) = ("m".repeat(sizes.0), "k".repeat(sizes.1), "F".repeat(sizes.2))
  long = short + "j".repeat(sizes.3)
  loaded = editor_from_file(
    "layers {upper} {lower};modes normal {mode};timeout 500ms;"
      + "plugin {upper};bind {mode} {short} run a;bind normal {short} feed {fed};"
      + "plugin {lower};bind {mode} {long} run b;bind normal {fed} run FFFFFFFFFF"
  )

  app = app_of(loaded, "press {short}")

  // A panel's border and a list's scroll bar take three columns.
  report = screen_after(app, to_report, (columns, 24))
  whole = "{mode} {lower} {long} hidden by {upper} {short}"
  check_row(report.rows_with("hidden by")[0], whole, columns - 3)

  feeding = screen_after(app, to_keys, (columns, 8)).rows_with("typed")[0]
  check_row(feeding, "0ms k typed {upper} {short} feeds {fed}", columns - 3)
  running = screen_after(app, to_keys + end, (columns, 8)).rows_with("↻")[0]
  check_row(running, "0ms F ↻ {upper} {lower} {fed} runs FFFFFFFFFF", columns - 3)

  steps = screen_after(app, end, (columns / 2 * 2, 12))
  check_row(steps.rows_with("→")[0], "0ms   {short} → {upper} ↻ {fed}", columns / 2 - 3)
}
