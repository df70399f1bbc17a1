// Makes up a cooperative's two files, with several of the model's contracts and the markets that
// they share. The events are shuffled, and mixed with lines that mustn't be applied.
import random
import ./model { Market, Model, Quotes }

pub type Fate = applied | refused | unreadable | later | blank

// A line of the events file, and what should become of it. Its subject is a contract or a market.
pub data Line { day: Int, subject: Text, text: Text, fate: Fate }

pub data Season { today: Int, models: List<Model>, lines: List<Line> }

pub fn Season.new(seed: u64) -> Season {
  var rng = random.new(seed), quotes = Quotes(), models = List<Model>(), lines = List<Line>()
  today = rng.below(45)
  for day in 0..=today {
    for market in Market.all {
      if rng.below(4) > 0 { quotes[(market, day)] = 100 + rng.below(10) }
    }
  }

  for name in ["finca", "granja", "loma"][..1 + rng.below(3)] {
    models.push(Model(u64(rng.below(1 << 48)), name, quotes, today))
  }

  for (market, day), price in quotes {
    is_followed = models.any(plain => plain.terms.contains(" {market.name} "))
    fate: Fate = if is_followed { :applied } else { :refused }
    lines.push(dated(day, "market {market.name}", "{price}", fate))

    // This one would set off any `until` that watches its side.
    second = [1, 500][rng.below(2)]
    if rng.below(4) == 0 {
      lines.push(dated(day, "market {market.name}", "{second}", :refused))
    }
  }

  for plain in models {
    for (act, fits) in plain.acts {
      fate: Fate = if fits { :applied } else { :refused }
      lines.push(dated(act.day, "{plain.name}:", act.text(), fate))
    }
  }

  for _ in 0..rng.below(12) { lines.push(stray_line(edit rng, today)) }
  Season { today, models, lines: shuffled(edit rng, lines) }
}

fn dated(day: Int, subject: Str, rest: Str, fate: Fate) -> Line {
  Line { day, subject, text: "{model.date(day)} {subject} {rest}", fate }
}

fn stray_line(edit rng: random.Rng, today: Int) -> Line {
  past = rng.below(today + 1)
  future = today + 1 + rng.below(3)
  match rng.below(8) {
    0 => dated(past, "nadie:", "Andes pays 1", :refused)
    1 => dated(past, "market nybot", "104", :refused)
    2 => dated(past, "finca:", "Luz delivers 0,25 kg for p0", :unreadable)
    3 => dated(future, "finca:", "Luz delivers", :unreadable)
    4 => dated(future, "finca:", "Luz delivers 0.25 kg for p0", :later)
    5 => dated(future, "nadie:", "Andes pays 1", :later)
    6 => dated(future, "market fnc", "500", :later)
    else => Line { day: past, subject: "", text: ["", "  # a comment"][rng.below(2)], fate: :blank }
  }
}

// Only the lines of one subject on one day keep their order.
fn shuffled(edit rng: random.Rng, lines: [Line]) -> List<Line> {
  var keys = lines.map(line => (line.day, line.subject))
  rng.shuffle(edit keys)
  var queues = lines.group_by(line => (line.day, line.subject))
  keys.map(key => queues[key].remove(0))
}

pub fn Season.contracts_text(self) -> Text { @models.map(plain => plain.text()).join("\n") }

pub fn Season.events_text(self) -> Text { @lines.map(line => line.text).join("\n") }

pub fn Season.set_aside_lines(self) -> List<Int> {
  var numbers = List<Int>()
  for index, line in @lines {
    if line.fate is :refused | :unreadable { numbers.push(index + 1) }
  }

  numbers
}
