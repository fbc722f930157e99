// Describes the even intervals, for the page and for the export.
import ../rules/pipeline { Profile, Recut }
import ../rules/rock { Rock }
import ../rules/span { Span }

pub fn rock_name(logged: Rock?) -> Text { logged?.code else "Not logged" }

// The rocks within a span, from the top down.
pub fn rocks_in(recut: Recut, span: Span) -> Text {
  names = recut.log.bands_in(span)
    .filter(unit => not rock.is_lost(unit.value))
    .map(unit => rock_name(unit.value))
  if names.is_empty() { "Lost core" } else { Set.of(names).keys().join(" + ") }
}

// A hole with no assays has no tallies, so this goes by the rock log. Recut claims that they agree.
pub fn lost_in(recut: Recut, span: Span) -> Int {
  claim result == rock.lost_length(recut.log.bands, span)

  log = recut.log.bands
  (first, end) = recut.log.positions_in(span)
  prove rock.lost_length(log[..first], span) == 0 and rock.lost_length(log[end..], span) == 0
  log[first..end].sum(unit => if rock.is_lost(unit.value) {
    unit.span.shared_length(span)
  } else {
    0
  })
}

// If so, the span's true grade is higher than the one that's given.
pub fn has_over_range(profile: Profile, span: Span) -> Bool {
  profile.core.bands_in(span)
    .any(band => band.value is :assayed(sample) and sample.basis == :over_range)
}

pub fn middle(span: Span) -> F64 { F64(span.from + span.to) / 2.0 }
