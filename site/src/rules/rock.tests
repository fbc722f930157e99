// Each letter is a millimeter of core. Capitals are protected, and small letters are blended. An
// underscore is lost core, and a question mark wasn't logged.
fn log_of(letters: Str) -> Strip<Rock?> {
  var log = strip.starting_at<Rock?>(0)
  for letter in letters.chars {
    log.add(log.bottom + 1, match letter {
      '?' => none
      '_' => Rock { code: "CL", role: :lost }
      'A'..='Z' => Rock { code: "{letter}", role: :protected }
      else => Rock { code: "{letter}", role: :blended }
    })
  }

  log
}

fn zoned(letters: Str) -> Text {
  zones(log_of(letters)).bands
    .map(zone => letters.slice(zone.span.from, zone.span.to) else panic("it's ASCII"))
    .join("|")
}

expect zoned("") == ""
expect zoned("AAB") == "AA|B"
expect zoned("abAba") == "ab|A|ba"
expect zoned("A__A") == "A__A"
expect zoned("A__B") == "A|__|B"
expect zoned("A_a_b") == "A|_|a_b"
expect zoned("__A__") == "__|A|__"
expect zoned("A?A") == "A|?|A"
expect zoned("a?b") == "a?b"

expect usual_role("CORE_LOSS") == :lost
expect usual_role("CLAY") == :protected
