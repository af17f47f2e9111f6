// Finds the code between runs of backticks.
import ./pieces { Piece }
import ./terms/formatting

const line_ends = ascii_set("\n\r")

// Returns the pieces of code, in order.
pub fn find(text: Str) -> List<Piece> {
  from text
  claim pieces.are_in_order(result, text, 0, text.size)
  claim every piece in result {
    piece.kind == :code and not piece.has_label and formatting.is_code(text, piece.start, piece.end)
  }

  claim formatting.misses_no_code(result, text, text.size)

  last_runs = last_run_of_each_size(text)
  var found = List<Piece>(), at = 0
  while next_run(text, at) is some(opener) {
    invariant is_between_runs(text, at) and pieces.are_in_order(found, text, 0, at)
    invariant every piece in found {
      piece.kind == :code
        and not piece.has_label
        and formatting.is_code(text, piece.start, piece.end)
    }

    invariant formatting.misses_no_code(found, text, at)
    decreases text.size - at

    // Without this test, runs of many sizes that never close would each read the rest of the text.
    is_last = last_runs.get(opener.size()) == opener.start
    if not is_last and closer_of(text, opener) is some(closer) {
      found.push(Piece.of(:code, text, opener.start, closer.end))
      at = closer.end
    } else {
      at = opener.end
    }
  }

  found
}

// Some backticks together, with no other on either side.
type Run { start: Size, end: Size }

fn Run.size(self) -> Int { @end - @start }

// Returns where the last run of each size begins.
fn last_run_of_each_size(text: Str) -> Map<Int, Size> {
  claim has_last_runs(result, text, text.size)

  var starts = Map<Int, Size>(), at = 0
  while next_run(text, at) is some(run) {
    invariant is_between_runs(text, at) and has_last_runs(starts, text, at)
    decreases text.size - at

    starts[run.size()] = run.start
    at = run.end
  }

  starts
}

// Returns the next run of the same size. For one or two backticks, it has to be on the same line.
fn closer_of(text: Str, opener: Run) -> Run? {
  proved require formatting.is_run(text, opener.start, opener.end)
  claim if result is some(closer) {
    formatting.is_code(text, opener.start, closer.end)
  } else {
    every end in opener.start..=text.size { not formatting.can_close(text, opener.start, end) }
  }

  var at = opener.end
  while next_run(text, at) is some(run) {
    invariant opener.end <= at and is_between_runs(text, at)
    invariant opener.size() >= 3 or every i in opener.end..at { not line_ends.has(text[i]) }
    invariant every end in opener.start..=at { not formatting.can_close(text, opener.start, end) }
    decreases text.size - at

    if opener.size() <= 2 and text.bytes[at..run.start].find_in(line_ends) is not none { break }
    if run.size() == opener.size() { return run }
    at = run.end
  }

  none
}

// Returns the first run from `at` on.
fn next_run(text: Str, at: Size) -> Run? {
  proved require is_between_runs(text, at)
  claim if result is some(run) {
    at <= run.start and formatting.is_run(text, run.start, run.end)
  }

  claim every i in at..(result?.start else text.size) { text[i] != '`' }

  start = at + try text.bytes[at..].find('`')
  Run { start, end: text.skip(start, "`") }
}

spec fn is_between_runs(text: [u8], at: Int) -> Bool {
  0 <= at <= text.size and (at == 0 or text.get(at) != '`')
}

// No run before `limit` begins after the one that `starts` has for its size.
spec fn has_last_runs(starts: Map<Int, Size>, text: Str, limit: Int) -> Bool {
  every start in 0..limit {
    every end in start..=text.size {
      if formatting.is_run(text, start, end) {
        starts.get(end - start) is some(last) and start <= last
      }
    }
  }
}
