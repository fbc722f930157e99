// Settles overlaps. Each row of a table is laid over the hole, and the top layer is what counts.
import ./span { Depth, Span }
import ./strip { Band, Strip }

// Which of two overlapping rows counts, over the depths that they share.
pub table Precedence | label: Str {
  later              | "Later row wins"
  earlier            | "Earlier row wins"
  shorter            | "Shorter row wins"
}

// Ranks compare by their first part and then their second, and the highest is on top.
pub type Rank = (Int, Int)

pub const highest_rank: Rank = (1, 0)

pub fn Precedence.rank(self, span: Span, line: Size) -> Rank {
  claim result < highest_rank

  match self {
    :later => (0, line)
    :earlier => (0, -line)
    :shorter => (-span.length(), line)
  }
}

// Whether one row counts in place of another. It's for claims, and says what the ranks are for.
pub spec fn Precedence.prefers(
  self,
  span: Span,
  line: Size,
  other: Span,
  other_line: Size,
) -> Bool {
  match self {
    :later => line > other_line
    :earlier => line < other_line
    :shorter =>
      span.length() < other.length() or (span.length() == other.length() and line > other_line)
  }
}

pub data Layer<T> { span: Span, rank: Rank, value: T }

// A band is empty only if no layer reaches it. Otherwise it lies within one of the layers, and
// nothing that reaches it ranks higher.
pub spec fn shows_top_layer<T>(band: Band<Layer<T>?>, layers: [Layer<T>]) -> Bool {
  match band.value {
    some(top) => top.span.contains(band.span)
      and (any layer in layers { identical(layer, top) })
      and (every layer in layers {
        if layer.span.overlaps(band.span) { layer.rank <= top.rank }
      })
    none => every layer in layers { not layer.span.overlaps(band.span) }
  }
}

pub fn overlay<T: Copy + Owned>(layers: [Layer<T>], hole: Span) -> Strip<Layer<T>?> {
  claim result.top == hole.from and result.bottom == hole.to
  claim every band in result.bands { shows_top_layer(band, layers) }

  sweep(layers.sorted_by(layer => layer.span.from), hole)
}

// Goes down the hole once, keeping the layers that are open at the current depth.
fn sweep<T: Copy + Owned>(layers: [Layer<T>], hole: Span) -> Strip<Layer<T>?> {
  proved require is_in_depth_order(layers)
  claim result.top == hole.from and result.bottom == hole.to
  claim every band in result.bands { shows_top_layer(band, layers) }

  var flattened = strip.starting_at<Layer<T>?>(hole.from)
  var open = List<Size>(), begun: Size = 0
  while flattened.bottom < hole.to {
    invariant every band in flattened.bands { shows_top_layer(band, layers) }
    invariant every i in 0..begun {
      if layers[i].span.to > flattened.bottom { open.has(i) }
    }

    depth = flattened.bottom
    while begun < layers.size and layers[begun].span.from <= depth {
      invariant begun <= layers.size and (every i in open { i < begun })
      invariant every i in 0..begun { layers[i].span.from <= depth }
      invariant every i in 0..begun {
        if layers[i].span.to > depth { open.has(i) }
      }

      open.push(begun)
      begun += 1
    }

    open.retain(i => layers[i].span.to > depth)
    top = open.max_by(i => layers[i].rank).map(i => layers[i])
    flattened.add(end_of_band(top, layers[begun..], hole.to), top)
  }

  flattened
}

// A band goes on until its layer ends, or until one that ranks higher begins.
fn end_of_band<T>(top: Layer<T>?, below: [Layer<T>], bottom: Depth) -> Depth {
  proved require is_in_depth_order(below)
  spec furthest = min(top?.span.to else bottom, bottom)
  claim result == furthest or (result < furthest and below.any(layer => layer.span.from == result))
  claim every layer in below {
    if layer.span.from < result { top is some(shown) and layer.rank <= shown.rank }
  }

  end = min(top?.span.to else bottom, bottom)
  for layer in below {
    if layer.span.from >= end { break }
    is_hidden = top is some(shown) and layer.rank <= shown.rank
    if not is_hidden { return layer.span.from }
  }

  end
}

spec fn is_in_depth_order<T>(layers: [Layer<T>]) -> Bool {
  every later in 0..layers.size {
    every earlier in 0..later { layers[earlier].span.from <= layers[later].span.from }
  }
}
