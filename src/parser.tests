import ./helpers { delivery, finca_heading }
import ./writer

fn rewritten(terms_text: Str) -> Text {
  contract = parse_contracts(finca_heading + terms_text)[0]
  writer.lines(contract.terms, contract.signed).join("\n")
}

fn mistake_in(terms_text: Str) -> Text {
  _ = parse_contracts(finca_heading + terms_text) catch e { return "{e.line}: {e.message}" }
  "no mistake"
}

test "terms are written back as they were read" {
  text = """
    both a: Luz delivers 1,250.5 kg at 20,000 by 2026-10-31
    and \{
      b: Luz delivers 100 kg at 20,000 from 2026-10-01 by 2026-10-31
      then c: Luz delivers 100 kg at 20,000 by 2026-11-30
      then d: Luz delivers 100 kg at 20,000 by 2026-12-31
    }
    and e: Luz delivers 100 kg at 20,000 by 2026-10-31
    """
  expect rewritten(text) == text
}

test "nothing and needless braces are left out" {
  expect rewritten("both nothing and \{\{ {delivery("a")} then nothing }}") == delivery("a")
  expect rewritten("nothing") == "nothing"
}

test "a piece may be named by one of the language's words" {
  text = delivery(each("both", "nothing", "contract", "tolerance", "percent", "close"))
  expect rewritten(text) == text
  expect rewritten("tolerance 2 percent {text}") == text
}

fn margin_with(ending: Str) -> Kg {
  :piece(piece) = parse_contracts("{finca_heading} {ending} {delivery("a")}")[0].terms
    else panic("that's one piece")
  :delivery(signed) = piece.kind else panic("that's a delivery")
  signed.margin
}

test "a heading may end with a tolerance, which gives each delivery its margin" {
  expect margin_with(each("", "tolerance 0 percent")) == 0
  expect margin_with("tolerance 0.01 percent") == 0.01
  expect margin_with("tolerance 20.00 percent") == 20
}

test "any other tolerance is a mistake" {
  word = each("20.01", "21", "-1", "2.125", "2,5", "2%", ".5", "percent")
  expect mistake_in("tolerance {word} percent nothing")
    == "2: expected a number from 0 to 20, with two decimals at most, but found `{word}`"
  expect mistake_in("tolerance 2 nothing") == "2: expected `percent`, but found `nothing`"
  expect mistake_in("tolerance 2 percent tolerance 2 percent nothing") != "no mistake"
  expect mistake_in("nothing tolerance 2 percent") != "no mistake"
}

test "connecting words can't be mixed without braces" {
  expect mistake_in("both {delivery("a")} and {delivery("b")}\nthen {delivery("c")}")
    .starts_with("3: use braces")
  expect mistake_in("{delivery("a")} and {delivery("b")}").starts_with("2: use braces")
  expect mistake_in("both {delivery("a")}") == "2: expected `and`, but found nothing more"
}

test "a name means one thing" {
  expect mistake_in("{delivery("a")}\nthen {delivery("a")}") == "3: two pieces are named a"
  expect mistake_in("nothing\n{finca_heading} nothing")
    == "3: there's already a contract named finca"
  expect parse_contracts("contract a grower Luz buyer Luz") fails Mistake {
    line: 1,
    message: "Luz can't be both grower and buyer",
  }
}

test "a delivery that can't be made is refused" {
  expect mistake_in("a: Andes delivers 1 kg at 20,000 by 2026-10-31")
    == "2: only the grower, Luz, delivers coffee"
  expect mistake_in("a: Luz delivers 1 kg at 20,000 from 2026-11-01 by 2026-10-31")
    == "2: the window closes before it opens"
  expect mistake_in("a: Luz delivers 1 kg at 20,000 by 2025-10-31")
    == "2: 2025-10-31 is before the contract was signed"
}

test "endless braces are refused" {
  expect mistake_in("\{".repeat(10_000)) == "2: the braces are nested too deeply"
}

test "a piece can't be due before one that it waits for" {
  late = "late: Luz delivers 1 kg at 20,000 by 2026-11-01"
  refused = "2: 2026-10-31 could pass while this waits for an earlier piece"
  expect mistake_in("{late} then {delivery("a")}") == refused
  expect mistake_in("\{ both {late} and {delivery("a")} } then {delivery("b")}") == refused
  expect mistake_in("both {late} and \{ {delivery("a")} then {delivery("b")} }") == "no mistake"
}

fn choice(left: Str, right: Str) -> Text {
  "c: Andes chooses by 2026-10-15 either x \{ {left} } or y \{ {right} }"
}

test "a choice is written back as it was read" {
  text = """
    both c: Andes chooses from 2026-10-01 by 2026-10-15
      either more \{
        a: Luz delivers 100 kg at 20,000 by 2026-10-31
      }
      or none \{
        nothing
      }
      otherwise none
    and b: Luz delivers 100 kg at 20,000 by 2026-10-31
    """
  expect rewritten(text) == text
}

test "a choice that can't be kept to is refused" {
  expect mistake_in("c: Ana chooses") == "2: Ana is neither the grower nor the buyer"
  expect mistake_in(choice("nothing", "nothing") + " or x") == "2: two alternatives are named x"
  expect mistake_in(choice("nothing", "nothing") + " otherwise z")
    == "2: expected one of the alternatives, but found `z`"
  expect mistake_in(choice("nothing", "a: Luz delivers 1 kg at 20,000 by 2026-10-15"))
    == "2: 2026-10-15 could pass while this waits for an earlier piece"
  expect mistake_in(choice("a: Luz delivers 1 kg at 20,000 by 2026-12-15", delivery("b")))
    == "no mistake"
}

test "an until is written back as it was read" {
  end = each("2026-10-15", "FNC above 30,000", "FNC below 20,000")
  text = "\{\n  base: Luz fixes FNC by 2026-10-01\n  then {delivery("a")}\n}\nuntil {end}"
  expect rewritten(text) == text
}

test "it's never in doubt what an until covers" {
  expect mistake_in("{delivery("a")} then {delivery("b")} until 2026-10-15")
    .starts_with("2: use braces")
  expect mistake_in("{delivery("a")} until 2026-10-15 then {delivery("b")}")
    .starts_with("2: use braces")
}

test "a price and its bonuses are written back as they were read" {
  text = """
    a: Luz delivers 100 kg at base by 2026-10-31
      bonus 600 for score 84.5
      bonus 1,500 for score 87
    then base: Luz fixes FNC plus 1,800 by 2026-11-30
    """
  expect rewritten(text) == text
}

test "a delivery can only use a price that's sure to be fixed" {
  fixing = "base: Luz fixes FNC by 2026-10-31"
  priced = "a: Luz delivers 1 kg at base by 2026-10-31"
  refused = "2: no piece that's sure to apply fixes base"
  expect mistake_in(priced) == refused
  expect mistake_in("both {delivery("base")} and {priced}") == refused
  expect mistake_in(choice(fixing, priced)) == refused
  expect mistake_in("both {choice(fixing, "nothing")} and {priced}") == refused
  expect mistake_in("both {choice(priced, "nothing")} and {fixing}") == "no mistake"
  expect mistake_in(choice("both {priced} and {fixing}", "nothing")) == "no mistake"
}

test "a contract is for at most a billion kg" {
  expect mistake_in("{delivery("a")} then b: Luz delivers 999,999,901 kg")
    == "2: the contract's deliveries come to more than a billion kg"
}
