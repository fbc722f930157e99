// Describes the even intervals, for the page and for the export.
import ../rules/pipeline { Profile, Recut }
import ../rules/rock { Rock }
import ../rules/span { Span }

pub fn rock_name(logged: Rock?) -> Text { logged?.code else "Not logged" }

// The rocks within a span, from the top down.
pub fn rocks_in(recut: Recut, span: Span) -> Text {
  names = recut.log.bands_in(span)
    .filter(unit => not rock.is_lost(unit.value))
    .map(unit => rock_name(unit.value))
  if names.is_empty() { "Lost core" } else { Set.of(names).keys().join(" + ") }
}

pub fn lost_in(recut: Recut, span: Span) -> Int {
  recut.log.bands_in(span)
    .filter(unit => rock.is_lost(unit.value))
    .sum(unit => unit.span.shared_length(span))
}

// If so, the span's true grade is higher than the one that's given.
pub fn has_over_range(profile: Profile, span: Span) -> Bool {
  profile.core.bands_in(span)
    .any(band => band.value is :assayed(sample) and sample.basis == :over_range)
}

pub fn middle(span: Span) -> F64 { F64(span.from + span.to) / 2.0 }
