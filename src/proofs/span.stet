part of span

// Taking off the last pair takes off the last span.
proof fn pairs_cover(ends: [Fraction], spans: [Span], at: Fraction) {
  require ends.size == 2 * spans.size
  require every j in 0..ends.size {
    every i in 0..j { at_most(ends[i], ends[j]) }
  }

  require every i, span in spans { span.from == ends[2 * i] and span.until == ends[2 * i + 1] }
  claim covers(spans, at) == (is_among(ends, at) or count_beyond(ends, at) % 2 == 1)
  decreases spans.size

  if spans.size > 0 {
    (rest, from, until) = (ends[..ends.size - 2], ends[ends.size - 2], ends[ends.size - 1])
    pairs_cover(rest, spans[..spans.size - 1], at)

    // The last span adds those of its two ends that are beyond the point.
    prove count_beyond(ends, at)
      == count_beyond(rest, at) + Int(not at_most(from, at)) + Int(not at_most(until, at))

    // The last span covers the point, or an earlier one does.
    prove covers(spans, at)
      == (covers(spans[..spans.size - 1], at) or spans[spans.size - 1].has(at))

    // The ends are in order.
    prove if at_most(until, at) { at_most(from, at) }
    prove if at_most(at, from) { at_most(at, until) }
    prove if at_most(from, at) {
      every end in rest { at_most(end, at) }
    }
  }
}
