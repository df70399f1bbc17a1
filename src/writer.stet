// Writes terms in the language that the parser reads.
import time { Date }
import ./amounts { kg_text }
import ./terms { Bonus, Choice, Piece, Term }

// A window that opens on the day of signing is written without its first day.
pub fn lines(term: Term, signed: Date) -> List<Text> {
  match term {
    :nothing => ["nothing"]
    :piece(piece) => piece_lines(piece, signed)
    :both(_, _) => both_lines("both ", term, signed)
    :then(_, _) => then_lines("", term, signed)
    :until(inner, end) => part_lines("", inner, signed) + [end.wording()]
  }
}

// A heading, with lines indented below it.
pub fn headed(heading: Str, inner: [Text]) -> List<Text> {
  var all: List<Text> = [heading]
  for line in inner { all.push("  {line}") }
  all
}

fn both_lines(lead: Str, term: Term, signed: Date) -> List<Text> {
  :both(left, right) = term else return part_lines(lead, term, signed)
  both_lines(lead, left, signed) + both_lines("and ", right, signed)
}

fn then_lines(lead: Str, term: Term, signed: Date) -> List<Text> {
  :then(first, second) = term else return part_lines(lead, term, signed)
  then_lines(lead, first, signed) + then_lines("then ", second, signed)
}

fn part_lines(lead: Str, term: Term, signed: Date) -> List<Text> {
  var inner = lines(term, signed)
  if term is not :nothing | :piece(_) { return braced(lead, inner) }
  inner[0].insert(0, lead)
  inner
}

fn braced(lead: Str, inner: [Text]) -> List<Text> { headed("{lead}\{", inner) + ["}"] }

fn piece_lines(piece: Piece, signed: Date) -> List<Text> {
  lead = "{piece.name}: {piece.party}"
  opening = if piece.window.first == signed { "" } else { "from {piece.window.first} " }
  window = "{opening}by {piece.window.last}"
  match piece.kind {
    :delivery(delivery) => {
      rate = match delivery.rate {
        :stated(price) => price.with_commas()
        :fixed_by(name) => name
      }

      heading = "{lead} delivers {kg_text(delivery.outstanding)} at {rate} {window}"
      headed(heading, delivery.bonuses.map(bonus => bonus_line(bonus)))
    }
    :fixing(formula) => ["{lead} fixes {formula.wording()} {window}"]
    :choice(choice) => headed("{lead} chooses {window}", choice_lines(choice, signed))
  }
}

fn choice_lines(choice: Choice, signed: Date) -> List<Text> {
  var all = List<Text>()
  for index, alternative in choice.alternatives {
    lead = if index == 0 { "either" } else { "or" }
    all += braced("{lead} {alternative.name} ", lines(alternative.terms, signed))
  }

  if choice.default() is some(default) { all.push("otherwise {default.name}") }
  all
}

fn bonus_line(bonus: Bonus) -> Text {
  "bonus {bonus.per_kg.with_commas()} for score {bonus.score.text().without_trailing_zeros()}"
}
