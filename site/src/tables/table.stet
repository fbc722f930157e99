// What was read from a pasted table, by hole, and what couldn't be.
import ../rules/names

// Something that was left out. `hole` is the one that its row names, if that can be told.
pub data Problem { line: Size, hole: Text? = none, text: Text }

// Either every entry of a table names its hole or none does, since a sheet leaves out a blank name.
pub data Entry<T> { hole: Text?, value: T }

fn Entry.key(self) -> Text? { names.key(try @hole) }

// What was read from a sheet. `by_hole` has the entries again, by their holes' keys. `used` and
// `ignored` are the headings of its columns.
pub type Table<T: Copy> {
  pub readonly entries: List<Entry<T>>,
  by_hole: Map<Text?, List<Entry<T>>>,
  pub problems: List<Problem>,
  pub used: List<Text>,
  pub ignored: List<Text>,
}
  claim every entry in @entries { @by_hole.has(entry.key()) }
  claim every key, own in @by_hole { identical(own, @entries.filter(entry => entry.key() == key)) }

pub fn Table.new<T: Copy>(
  take entries: List<Entry<T>>,
  take problems: List<Problem>,
  take used: List<Text>,
  take ignored: List<Text>,
) -> Table<T> {
  by_hole = entries.group_by(entry => entry.key())
  Table { entries, by_hole, problems, used, ignored }
}

// The rows of one hole. A table that names no holes is all about that one.
pub fn Table.rows_of<T: Copy>(self, hole: Str) -> List<T> {
  // If the table names its holes, each gets just the rows that name it, so no row counts in two.
  claim @names_no_hole()
    or identical(
      result,
      @entries
        .filter(entry => entry.hole is some(own) and names.key(own) == names.key(hole))
        .map(entry => entry.value),
    )

  if @names_no_hole() { @shared_rows() } else { @rows_under(names.key(hole)) }
}

// The rows that count in every hole, since the table names none.
pub fn Table.shared_rows<T: Copy>(self) -> List<T> { @rows_under(none) }

fn Table.rows_under<T: Copy>(self, key: Text?) -> List<T> {
  (@by_hole.get(key) else return []).map(entry => entry.value)
}

// Each hole that's named, as it's first written here, with its first row.
pub fn Table.first_rows<T: Copy>(self) -> List<(Text, T)> {
  @by_hole.map((_, own) => own[0]).filter_map(first => (try first.hole, first.value))
}

pub fn Table.holes<T: Copy>(self) -> List<Text> { @first_rows().map(((hole, _)) => hole) }

pub fn Table.has_rows_naming(self, hole: Str) -> Bool { @by_hole.has(names.key(hole)) }

pub fn Table.names_no_hole(self) -> Bool { @by_hole.has(none) }
