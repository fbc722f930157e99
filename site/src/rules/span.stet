// Depths down the hole. They're whole millimeters, so lengths add up exactly.

// 15 km is deeper than any hole that has been drilled.
pub const deepest = 15_000_000

pub type Depth = Int where 0 <= it <= deepest

// A stretch of the hole. It includes `from` and stops just short of `to`.
pub data Span { from: Depth, to: Depth } where from < to

pub fn Span.length(self) -> Int { @to - @from }

pub fn Span.has(self, depth: Int) -> Bool { @from <= depth < @to }

// Whether a cut at this depth would leave some of the span on each side.
pub fn Span.surrounds(self, depth: Int) -> Bool { @from < depth < @to }

pub fn Span.contains(self, other: Span) -> Bool {
  claim result == every depth in other.from..other.to { @has(depth) }

  @from <= other.from and other.to <= @to
}

// Spans that only meet at an end don't overlap.
pub fn Span.overlaps(self, other: Span) -> Bool {
  claim result == any depth: Int { @has(depth) and other.has(depth) }

  @from < other.to and other.from < @to
}

pub fn Span.shared_length(self, other: Span) -> Int {
  max(0, min(@to, other.to) - max(@from, other.from))
}

// The claims about grades weigh by `shared_length`, as the code does, so this says what it means.
pub proof fn shared_length_counts_millimeters(span: Span, other: Span) {
  decreases span.length()
  claim span.shared_length(other) == range_list(span.from, span.to).count(depth => other.has(depth))

  if span.length() > 1 {
    shared_length_counts_millimeters(Span { from: span.from, to: span.to - 1 }, other)
  }
}

// The shortest span that contains them all.
pub fn extent(spans: [Span]) -> Span? {
  claim (result is none) == spans.is_empty()
  claim if result is some(whole) {
    spans.all(span => whole.contains(span))
      and spans.any(span => span.from == whole.from)
      and spans.any(span => span.to == whole.to)
  }

  highest = try spans.min_by(span => span.from)
  lowest = try spans.max_by(span => span.to)
  Span { from: highest.from, to: lowest.to }
}

// Joins the spans that overlap, but not those that only meet. The result is in order of depth.
pub fn merged(spans: [Span]) -> List<Span> {
  claim are_in_order(result)
  claim every depth: Int {
    result.any(span => span.surrounds(depth)) == spans.any(span => span.surrounds(depth))
  }

  ordered = spans.sorted_by(span => span.from)
  var joined = List<Span>()
  for done, span in ordered {
    invariant every later in done..ordered.size {
      joined.all(above => above.from <= ordered[later].from)
    }

    invariant every depth: Int {
      joined.any(it => it.surrounds(depth)) == ordered[..done].any(it => it.surrounds(depth))
    }

    if joined.last() is some(above) and span.from < above.to {
      joined[joined.size - 1] = Span { from: above.from, to: max(above.to, span.to) }
    } else {
      joined.push(span)
    }
  }

  joined
}

pub spec fn are_in_order(spans: [Span]) -> Bool {
  every later in 0..spans.size {
    every earlier in 0..later { spans[earlier].to <= spans[later].from }
  }
}

expect extent([Span { from: 5, to: 9 }, Span { from: 2, to: 4 }]) == Span { from: 2, to: 9 }
expect Span { from: 0, to: 5 }.shared_length(Span { from: 3, to: 9 }) == 2
expect Span { from: 0, to: 5 }.shared_length(Span { from: 7, to: 9 }) == 0
expect not Span { from: 0, to: 5 }.overlaps(Span { from: 5, to: 9 })
