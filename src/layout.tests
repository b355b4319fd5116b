// Where the tests look for things on a screen of 80 by 24, counting from 0. These are written out,
// so as not to share a slip with the code that draws them.
import ./dining { Table }

pub const screen_width = 80
pub const screen_height = 24

// A shift.
pub const counter_row = 18
pub const menu_notes_row = 21
pub const status_row = 22
pub const keys_row = 23
pub const countdown_column = 36
pub const table_letter_column = 43  // beside a basket
pub const tables_column = 46
pub const menu_item_width = 13

// A table's order is on the two rows below its heading.
pub fn heading_row(table: Table) -> Size { 2 + 4 * Int(table) }

// The rules page's list of keys starts here.
pub const controls_row = 15

// The week page's bests and stars start here.
pub const standing_column = 59

// Part of a row, which goes by columns and not by bytes.
pub fn cells(row: Str, from: Size, to: Size = screen_width) -> Text {
  row.pad_end(screen_width).char_list()[from..to].map(it => "{it}").join("")
}

// A table's rows, without the tower beside them.
pub data TableRows { heading: Text, order: Text }

pub fn table_rows(screen: [Str], table: Table) -> TableRows {
  rows = screen[heading_row(table)..][..3].map(row => cells(row, tables_column))
  TableRows { heading: rows[0], order: rows[1..].join("\n") }
}

pub fn marked_row(screen: [Str]) -> Size {
  screen.find_where(row => row.contains("▶")) else panic("the marker is always shown")
}
