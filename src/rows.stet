// Fits a row to the screen, by cutting what matters least. Each row is fitted by itself, so a long
// one takes nothing from the others.
import extra/term_ui as ui
import extra/tui
import ./captions { Caption, Piece, draw, plain }

// A cell is padded to its column's width, as far as its row has room to spare.
pub data Column { title: Str = "", width: Int = 0, is_right_aligned: Bool = false }

// A list keeps its last column for the scroll bar.
pub const scroll_bar_width = 1

// Returns the room that these columns, and the gaps between them, leave in a row.
pub fn room_left(columns: [Column], room: Int) -> Int {
  room - columns.sum(column => column.width) - (columns.size - 1)
}

// Draws a table whose rows are fitted to `room` columns, and returns the one that's selected.
pub fn table_list(
  name: Str,
  columns: [Column],
  room: Int,
  count: Size,
  selected: Size,
  cells: fn(Size) -> List<Caption>,
) -> Size {
  titles: List<Caption> = columns.map(column => [plain(column.title)])
  title = fit(titles, columns, room).map(piece => piece.run.text).join("")
  ui.table_list(name, [ui.TableColumn { title }], count, selected, (row, _) => {
    draw(fit(cells(row), columns, room), wraps: false)
  })
}

pub fn fit(take cells: List<Caption>, columns: [Column], room: Int) -> Caption {
  widths = cells.map(cell => cell.sum(piece => piece.width()))
  var spare = max(room - widths.sum() - (cells.size - 1), 0), shortfall = 0
  var pieces = List<Piece>()
  for index, cell in take cells {
    shortfall += columns[index].width - widths[index]
    padding = shortfall.clamp(0, spare)
    (shortfall, spare) = (shortfall - padding, spare - padding)

    blank = [plain(" ".repeat(padding))]
    if index > 0 { pieces.push(plain(" ")) }
    pieces.append(if columns[index].is_right_aligned { blank + cell } else { cell + blank })
  }

  shorten(pieces, room)
}

// The result can still be too wide for a very narrow screen, since no piece goes below its least.
pub fn shorten(take pieces: Caption, room: Int) -> Caption {
  var widths = pieces.map(piece => least_width(piece))
  var spare = max(room - widths.sum(), 0)

  // What's cut first gets more room only once all the rest is whole.
  order =
    List.filled_by(pieces.size, i => i).sorted_by(i => (Int(pieces[i].cut), pieces[i].width()))
  for is_cut_first in [false, true] {
    var short = List<Int>()
    for i in order.filter(i => (pieces[i].cut is :first) == is_cut_first) {
      missing = pieces[i].width() - widths[i]
      if missing <= spare {
        widths[i] += missing
        spare -= missing
      } else {
        short.push(i)
      }
    }

    for done, i in short {
      share = spare / (short.size - done)
      widths[i] += share
      spare -= share
    }
  }

  for i, edit piece in pieces { piece.run.text = tui.truncate(piece.run.text, widths[i]) }
  pieces
}

// What's cut first keeps enough to be recognized, and what's cut second can go down to its `…`.
fn least_width(piece: Piece) -> Int {
  match piece.cut {
    :not_at_all => piece.width()
    :first | :last => min(piece.width(), 8)
    :second => min(piece.width(), 1)
  }
}
