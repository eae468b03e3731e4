// Fits a row to the screen, by cutting what matters least. Each row is fitted by itself, so a long
// one takes nothing from the others.
import extra/term_ui as ui
import extra/tui { Run }

// What a piece of a row is. Earlier kinds are made whole first.
pub type Kind =
  | wording  // This is never cut.
  | keys     // Or a mode.
  | action   // What a binding feeds or runs, or why it's hidden.
  | plugin

pub data Piece { run: Run, kind: Kind = :wording }

pub type Cell = List<Piece>

// A cell is padded to its column's width, as far as its row has room to spare.
pub data Column { title: Str = "", width: Int = 0, is_right_aligned: Bool = false }

// A list keeps its last column for the scroll bar.
pub const scroll_bar_width = 1

pub fn wording(text: Str) -> Piece { Piece { run: Run { text } } }

pub fn whole(pieces: [Piece]) -> List<Run> { pieces.map(piece => piece.run) }

// Draws a table whose rows are fitted to `room` columns, and returns the one that's selected.
pub fn table_list(
  name: Str,
  columns: [Column],
  room: Int,
  count: Size,
  selected: Size,
  cells: fn(Size) -> List<Cell>,
) -> Size {
  titles: List<Cell> = columns.map(column => [wording(column.title)])
  title = fit(titles, columns, room).map(run => run.text).join("")
  ui.table_list(name, [ui.TableColumn { title }], count, selected, (row, _) => {
    ui.styled_text(fit(cells(row), columns, room), wraps: false)
  })
}

pub fn fit(cells: [Cell], columns: [Column], room: Int) -> List<Run> {
  widths = cells.map(cell => tui.row_width(whole(cell)))
  var spare = max(room - widths.sum() - (cells.size - 1), 0), shortfall = 0
  var pieces = List<Piece>()
  for index, cell in cells {
    shortfall += columns[index].width - widths[index]
    padding = shortfall.clamp(0, spare)
    (shortfall, spare) = (shortfall - padding, spare - padding)

    blank = [wording(" ".repeat(padding))]
    if index > 0 { pieces.push(wording(" ")) }
    pieces.append(if columns[index].is_right_aligned { blank + cell } else { cell + blank })
  }

  shorten(pieces, room)
}

// The result can still be too wide for a very narrow screen, since no piece goes below its least.
pub fn shorten(pieces: [Piece], room: Int) -> List<Run> {
  var widths = pieces.map(piece => piece.least_width())
  var spare = max(room - widths.sum(), 0)

  // Plugins' names get more room only once all the rest is whole.
  order =
    List.filled_by(pieces.size, i => i).sorted_by(i => (Int(pieces[i].kind), pieces[i].width()))
  for is_for_names in [false, true] {
    var cut = List<Int>()
    for i in order.filter(i => (pieces[i].kind is :plugin) == is_for_names) {
      missing = pieces[i].width() - widths[i]
      if missing <= spare {
        widths[i] += missing
        spare -= missing
      } else {
        cut.push(i)
      }
    }

    for done, i in cut {
      share = spare / (cut.size - done)
      widths[i] += share
      spare -= share
    }
  }

  List.filled_by(pieces.size, i => {
    Run { ..pieces[i].run, text: tui.truncate(pieces[i].run.text, widths[i]) }
  })
}

fn Piece.width(self) -> Int { tui.display_width(@run.text) }

fn Piece.least_width(self) -> Int {
  match @kind {
    :wording => @width()
    :keys | :plugin => min(@width(), 8)
    :action => min(@width(), 1)
  }
}
