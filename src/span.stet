// Runs of days or minutes, compared by what they hold, however they're split, joined or ordered.

// The numbers from `from` up to `to`, which is left out.
pub data Span { from: Int, to: Int }

fn has(spans: [Span], n: Int) -> Bool { spans.any(span => span.from <= n < span.to) }

// A span may be millions of days long, so this only looks where a gap could begin: at the start of
// an inner span, or the end of an outer one.
pub fn covers(outer: [Span], inner: [Span]) -> Bool {
  claim result == every n: Int { not has(inner, n) or has(outer, n) }

  is_covered = inner.all(span => span.from >= span.to or has(outer, span.from))
    and outer.all(span => not has(inner, span.to) or has(outer, span.to))
  prove if is_covered {
    every span in inner {
      every n in span.from..span.to { has(outer, n) }
    }
  } by {
    prove every span in inner {
      every n in span.from..span.to { has(outer, n) }
    } by {
      no_gap_begins(outer, span, n)
    }
  }

  is_covered
}

proof fn no_gap_begins(outer: [Span], span: Span, n: Int) {
  require span.from <= n < span.to, has(outer, span.from)
  require every other in outer {
    not (span.from <= other.to < span.to) or has(outer, other.to)
  }

  claim has(outer, n)
  decreases n - span.from

  if n > span.from { no_gap_begins(outer, span, n - 1) }
}
