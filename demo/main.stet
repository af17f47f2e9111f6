// Lists the links in the text on standard input, one on each line, with their byte offsets.
import io
import linkify { Scanner }

fn main() -> u8 {
  scanner = Scanner.new(
    schemes: ["http", "https", "mailto"],
    endings: ["com", "org", "net", "co.uk"],
    markers: ['$'],
  )

  text = io.read_stdin().into_text() else return io.report(1, "the input isn't UTF-8")
  for piece in scanner.scan(text) {
    if piece.kind == :plain { continue }
    target = piece.url() else "{piece.text}"
    Console.print("{piece.start}..{piece.end} {piece.kind} {target}")
  }

  0
}
