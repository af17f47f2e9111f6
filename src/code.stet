// Finds the code between runs of backticks.
import ./pieces { Piece }

const line_ends = ascii_set("\n\r")

// Returns the pieces of code, in order.
pub fn find(text: Str) -> List<Piece> {
  from text

  last_runs = last_run_of_each_size(text)
  var found = List<Piece>(), at = 0
  while next_run(text, at) is some(opener) {
    decreases text.size - at

    // Without this test, runs of many sizes that never close would each read the rest of the text.
    is_last = last_runs.get(opener.size()) == opener.start
    if not is_last and closer_of(text, opener) is some(closer) {
      found.push(Piece.of(:code, text, opener.start, closer.end))
      at = closer.end
    } else {
      at = opener.end
    }
  }

  found
}

// Some backticks together, with no other on either side.
type Run { start: Size, end: Size }

fn Run.size(self) -> Int { @end - @start }

// Returns where the last run of each size begins.
fn last_run_of_each_size(text: Str) -> Map<Int, Size> {
  var starts = Map<Int, Size>(), at = 0
  while next_run(text, at) is some(run) {
    decreases text.size - at

    starts[run.size()] = run.start
    at = run.end
  }

  starts
}

// Returns the next run of the same size. For one or two backticks, it has to be on the same line.
fn closer_of(text: Str, opener: Run) -> Run? {
  var at = opener.end
  while next_run(text, at) is some(run) {
    decreases text.size - at

    if opener.size() <= 2 and text.bytes[at..run.start].find_in(line_ends) is not none { break }
    if run.size() == opener.size() { return run }
    at = run.end
  }

  none
}

// Returns the first run from `at` on. `at` isn't in the middle of one.
fn next_run(text: Str, at: Size) -> Run? {
  require at <= text.size

  start = at + try text.bytes[at..].find('`')
  Run { start, end: text.skip(start, "`") }
}
