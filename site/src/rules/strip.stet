// Every stage of the pipeline gives a strip, so the rule about lengths is kept once, here.
import ./span { Depth, Span }

pub data Band<T> { span: Span, value: T }

// Bands laid end to end from `top` to `bottom`, with no gap and no overlap.
pub type Strip<T> {
  pub readonly top: Depth,
  pub readonly bottom: Depth,
  pub readonly bands: List<Band<T>>,
}
  claim @bands.sum(band => band.span.length()) == @bottom - @top
  claim if @bands.is_empty() {
    @top == @bottom
  } else {
    @bands[0].span.from == @top and @bands[@bands.size - 1].span.to == @bottom
  }
  claim every i in 1..@bands.size { @bands[i - 1].span.to == @bands[i].span.from }
  claim every band in @bands { @top <= band.span.from and band.span.to <= @bottom }
  claim every later in 0..@bands.size {
    every earlier in 0..later { @bands[earlier].span.to <= @bands[later].span.from }
  }

pub fn starting_at<T>(top: Depth) -> Strip<T> { Strip { top, bottom: top, bands: [] } }

// Adds a band that runs from the bottom of the strip down to `to`.
pub fn Strip.add(edit self, to: Depth, take value: T) {
  require to > @bottom

  @bands.push(Band { span: Span { from: @bottom, to }, value })
  @bottom = to
}

pub fn Strip.map<T, U>(self, change: pure fn(T) -> U) -> Strip<U> {
  claim result.top == @top and result.bottom == @bottom and result.bands.size == @bands.size
  claim every i, band in result.bands {
    band.span == @bands[i].span and identical(band.value, change(@bands[i].value))
  }

  var changed = starting_at<U>(@top)
  for done, band in @bands {
    invariant changed.top == @top and changed.bands.size == done
    invariant every i, made in changed.bands {
      made.span == @bands[i].span and identical(made.value, change(@bands[i].value))
    }

    changed.add(band.span.to, change(band.value))
  }

  changed
}

// The positions of the bands that overlap `span`, from the first to just past the last.
pub fn Strip.positions_in(self, span: Span) -> (Size, Size) {
  claim result.0 <= result.1 <= @bands.size
  claim every i, band in @bands { band.span.overlaps(span) == (result.0 <= i < result.1) }

  first = @bands.partition_point(band => band.span.to <= span.from)
  end = @bands.partition_point(band => band.span.from < span.to)
  (first, end)
}

pub fn Strip.bands_in(self, span: Span) -> [Band<T>] {
  (first, end) = @positions_in(span)
  @bands[first..end]
}

// The bands share out any stretch of the strip, with nothing left over and nothing counted twice.
pub proof fn shares_out<T>(strip: Strip<T>, span: Span) {
  require strip.top <= span.from and span.to <= strip.bottom
  claim strip.bands.sum(band => band.span.shared_length(span)) == span.length()

  prove every count in 1..=strip.bands.size {
    strip.bands[..count].sum(band => band.span.shared_length(span))
      == max(0, min(strip.bands[count - 1].span.to, span.to) - span.from)
  }
}

test "a span finds the bands that it overlaps, and not those that it only meets" {
  var strip = starting_at<Int>(10)
  for number in 1..=4 { strip.add(10 + number * 10, number) }

  expect strip.bands_in(Span { from: 20, to: 41 }).map(band => band.value) == [2, 3, 4]
  expect strip.bands_in(Span { from: 20, to: 40 }).map(band => band.value) == [2, 3]
  expect strip.bands_in(Span { from: 0, to: 10 }).is_empty()
  expect strip.bands_in(Span { from: 50, to: 60 }).is_empty()
}
