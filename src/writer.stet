// Writes terms in the language that the parser reads.
import time { Date }
import ./amounts { kg_text }
import ./terms { Piece, Term }

// A window that opens on the day of signing is written without its first day.
pub fn lines(term: Term, signed: Date) -> List<Text> {
  match term {
    :nothing => ["nothing"]
    :piece(piece) => piece_lines(piece, signed)
    :both(_, _) => both_lines("both ", term, signed)
    :then(_, _) => then_lines("", term, signed)
  }
}

pub fn indented(inner: [Text]) -> List<Text> { inner.map(line => "  {line}") }

fn both_lines(lead: Str, term: Term, signed: Date) -> List<Text> {
  :both(left, right) = term else return part_lines(lead, term, signed)
  both_lines(lead, left, signed) + both_lines("and ", right, signed)
}

fn then_lines(lead: Str, term: Term, signed: Date) -> List<Text> {
  :then(first, second) = term else return part_lines(lead, term, signed)
  then_lines(lead, first, signed) + then_lines("then ", second, signed)
}

fn part_lines(lead: Str, term: Term, signed: Date) -> List<Text> {
  inner = lines(term, signed)
  if inner is [only] { ["{lead}{only}"] } else { braced(lead, inner) }
}

fn braced(lead: Str, inner: [Text]) -> List<Text> {
  var all: List<Text> = ["{lead}\{"]
  all += indented(inner)
  all.push("}")
  all
}

fn piece_lines(piece: Piece, signed: Date) -> List<Text> {
  lead = "{piece.name}: {piece.party}"
  opening = if piece.window.first == signed { "" } else { "from {piece.window.first} " }
  window = "{opening}by {piece.window.last}"
  match piece.kind {
    :delivery(delivery) => ["{lead} delivers {kg_text(delivery.outstanding)} {window}"]
  }
}
