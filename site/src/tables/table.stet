// What was read from a pasted table, by hole, and what couldn't be.
import ../rules/names

// Something that was left out. `hole` is empty if it isn't known which hole it's about.
pub data Problem { line: Size, hole: Text = "", text: Text }

pub data Entry<T> { hole: Text, value: T }

// What was read from a sheet. `by_hole` has the entries again, by their holes' keys. `used` and
// `ignored` are the headings of its columns.
pub type Table<T: Copy> {
  pub readonly entries: List<Entry<T>>,
  by_hole: Map<Text, List<Entry<T>>>,
  pub problems: List<Problem>,
  pub used: List<Text>,
  pub ignored: List<Text>,
}
  claim every entry in @entries { @by_hole.has(names.key(entry.hole)) }
  claim every key, own in @by_hole {
    identical(own, @entries.filter(entry => names.key(entry.hole) == key))
  }

pub fn Table.new<T: Copy>(
  take entries: List<Entry<T>>,
  take problems: List<Problem>,
  take used: List<Text>,
  take ignored: List<Text>,
) -> Table<T> {
  by_hole = entries.group_by(entry => names.key(entry.hole))
  Table { entries, by_hole, problems, used, ignored }
}

// The rows of one hole. A table that names no holes is all about that one.
pub fn Table.rows_of<T: Copy>(self, hole: Str) -> List<T> {
  // If the table names its holes, each gets just the rows that name it, so no row counts in two.
  claim @names_no_hole()
    or identical(
      result,
      @entries.filter(entry => names.key(entry.hole) == names.key(hole)).map(entry => entry.value),
    )

  own = @by_hole.get(if @names_no_hole() { "" } else { names.key(hole) }) else return []
  own.map(entry => entry.value)
}

// The first entry of each hole that's named.
pub fn Table.first_entries<T: Copy>(self) -> List<Entry<T>> {
  if @names_no_hole() { [] } else { @by_hole.map((_, own) => own[0]) }
}

// Each hole that's named, as it's first written here.
pub fn Table.holes<T: Copy>(self) -> List<Text> { @first_entries().map(entry => entry.hole) }

// Either every entry names its hole or none does, since `Sheet.judge` leaves out a blank name.
pub fn Table.names_no_hole(self) -> Bool { @by_hole.has("") }
