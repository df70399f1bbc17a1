// Makes up a cooperative's two files, with several of the model's contracts and the markets that
// they share.
import random
import ./model { Market, Model, Quotes }

pub type Fate = applied | refused

// A line of the events file, and what should become of it.
pub data Line { day: Int, text: Text, fate: Fate }

pub data Season { today: Int, models: List<Model>, lines: List<Line> }

pub fn Season.new(seed: u64) -> Season {
  var rng = random.new(seed), quotes = Quotes(), models = List<Model>(), lines = List<Line>()
  today = rng.below(45)
  for day in 0..=today {
    for market in Market.all {
      if rng.below(4) > 0 { quotes[(market, day)] = 100 + rng.below(10) }
    }
  }

  for name in ["finca", "granja", "loma"][..1 + rng.below(3)] {
    models.push(Model(u64(rng.below(1 << 48)), name, quotes, today))
  }

  for (market, day), price in quotes {
    is_followed = models.any(plain => plain.terms.contains(" {market.name} "))
    lines.push(
      dated(day, "market {market.name} {price}", if is_followed { :applied } else { :refused })
    )
  }

  for plain in models {
    for act in plain.acts {
      lines.push(dated(act.day, act.text, if act.is_refused { :refused } else { :applied }))
    }
  }

  lines.sort_by(line => line.day)
  Season { today, models, lines }
}

fn dated(day: Int, text: Str, fate: Fate) -> Line {
  Line { day, text: "{model.date(day)} {text}", fate }
}

pub fn Season.contracts_text(self) -> Text { @models.map(plain => plain.text()).join("\n") }

pub fn Season.events_text(self) -> Text { @lines.map(line => line.text).join("\n") }

pub fn Season.set_aside_lines(self) -> List<Int> {
  var numbers = List<Int>()
  for index, line in @lines {
    if line.fate is :refused { numbers.push(index + 1) }
  }

  numbers
}
