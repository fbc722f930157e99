// Case doesn't tell two holes or two rocks apart, and each is shown as it's first written.

// What names are compared by. Browsers have kept rocks' roles under this.
pub fn key(name: Str) -> Text { name.upper_ascii() }

// Each name as it's first written, by its key.
pub fn first_spellings(written: [Text]) -> Map<Text, Text> {
  claim every own, name in result { key(name) == own }

  var first = Map<Text, Text>()
  for name in Set.of(written) { _ = first.get_or_insert(key(name), name) }

  first
}

expect first_spellings(["Mb", "qv", "MB", "QV"]).values() == ["Mb", "qv"]
