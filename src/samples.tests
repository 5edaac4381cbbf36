// Helpers that the tests share.
import ./tubesheet { Cell, Line, Mark, Tubesheet }

fn cell_for(symbol: u8) -> Cell {
  if Mark.all.first_where(mark => mark.symbol == symbol) is some(mark) { return :tube(mark) }
  if symbol == ' ' { :gap } else { :support }
}

// Makes a tubesheet from a picture of it, and numbers its lines from 1.
pub fn sheet_of(picture: [Str]) -> Tubesheet {
  Tubesheet {
    lines: List.filled_by(picture.size, y => Line {
      row: y + 1,
      cells: picture[y].bytes.map(symbol => cell_for(symbol)),
    }),
  }
}
