// Makes up a cooperative's two files, with several of the model's contracts and the markets that
// they share. The events are shuffled, and mixed with lines that mustn't be applied.
import random
import ./model { Act, Market, Model, Quotes }

pub type Fate = applied | refused | too_late(reason: Text) | unreadable | later | blank

// A line of the events file, and what should become of it. Its subject is a contract or a market.
pub data Line { day: Int, subject: Text, text: Text, fate: Fate, news: News? = none }

// What a line tells a contract, or a market that some contract follows.
pub type News = act(contract: Int, Act) | quote(Market, Int)

pub data Season { today: Int, models: List<Model>, lines: List<Line> }

// The fates and the models are as if each line had been entered on time.
pub fn Season.new(seed: u64) -> Season {
  var rng = random.new(seed), quotes = Quotes(), models = List<Model>(), lines = List<Line>()
  today = rng.below(45)
  for day in 0..=today {
    for market in Market.all {
      if rng.below(4) > 0 { quotes[(market, day)] = 100 + rng.below(10) }
    }
  }

  for name in ["finca", "granja", "loma"][..1 + rng.below(3)] {
    models.push(Model(u64(rng.below(1 << 48)), name, quotes, today))
  }

  for (market, day), price in quotes {
    lines.push(quote_line(day, market, price, models))

    // This one would set off any `until` that watches its side.
    second = [1, 500][rng.below(2)]
    if rng.below(4) == 0 {
      lines.push(Line { ..quote_line(day, market, second, models), fate: :refused })
    }
  }

  for index, plain in models {
    for (act, fits) in plain.acts {
      lines.push(act_line(act, index, models, if fits { :applied } else { :refused }))
    }
  }

  for _ in 0..rng.below(12) { lines.push(stray_line(edit rng, today, models)) }
  Season { today, models, lines: shuffled(edit rng, lines) }
}

fn quote_line(day: Int, market: Market, price: Int, models: [Model]) -> Line {
  line = dated(day, "market {market.name}", "{price}", :refused)
  is_followed = models.any(plain => plain.terms.contains(" {market.name} "))
  if is_followed { Line { ..line, fate: :applied, news: :quote(market, price) } } else { line }
}

fn act_line(act: Act, contract: Int, models: [Model], fate: Fate) -> Line {
  Line { ..dated(act.day, "{models[contract].name}:", act.text(), fate), news: :act(contract, act) }
}

fn dated(day: Int, subject: Str, rest: Str, fate: Fate) -> Line {
  Line { day, subject, text: "{model.date(day)} {subject} {rest}", fate }
}

fn stray_line(edit rng: random.Rng, today: Int, models: [Model]) -> Line {
  past = rng.below(today + 1)
  future = today + 1 + rng.below(3)
  match rng.below(8) {
    0 => dated(past, "nadie:", "Andes pays 1", :refused)
    1 => dated(past, "market nybot", "104", :refused)
    2 => dated(past, "finca:", "Luz delivers 0,25 kg for p0", :unreadable)
    3 => dated(future, "finca:", "Luz delivers", :unreadable)
    4 => act_line(
      Act { day: future, party: "Luz", deed: :deliver([0], 25, none) },
      0,
      models,
      :later,
    )
    5 => dated(future, "nadie:", "Andes pays 1", :later)
    6 => Line { ..quote_line(future, :fnc, 500, models), fate: :later }
    else => Line { day: past, subject: "", text: ["", "  # a comment"][rng.below(2)], fate: :blank }
  }
}

// Only the lines of one subject on one day keep their order. In half of the seasons, most lines
// are on time and the rest are a few days late.
fn shuffled(edit rng: random.Rng, lines: [Line]) -> List<Line> {
  var keys = lines.map(line => (line.day, line.subject))
  rng.shuffle(edit keys)
  if rng.below(2) == 0 {
    arrivals = keys.map(key => (key.0 + if rng.below(3) == 0 { rng.below(8) } else { 0 }, key))
    keys = arrivals.sorted_by(each => each.0).map(each => each.1)
  }

  var queues = lines.group_by(line => (line.day, line.subject))
  keys.map(key => queues[key].remove(0))
}

pub fn Season.contracts_text(self) -> Text { @models.map(plain => plain.text()).join("\n") }

pub fn Season.events_text(self) -> Text { @lines.map(line => line.text).join("\n") }

pub fn Line.is_set_aside(self) -> Bool { @fate is :refused | :too_late(_) | :unreadable }

pub fn Season.set_aside_lines(self) -> List<Int> {
  var numbers = List<Int>()
  for index, line in @lines {
    if line.is_set_aside() { numbers.push(index + 1) }
  }

  numbers
}

pub fn Season.on_time(self) -> Season {
  Season { ..self, lines: @lines.sorted_by(line => line.day) }
}

// Has a few of the lines dated some 180 days after today, or a year after.
pub fn Season.mistyped(self, seed: u64) -> Season {
  var rng = random.new(seed), mistyped = copy self
  for edit line in mistyped.lines {
    if line.fate is :blank | :unreadable or rng.below(20) > 0 { continue }
    day = @today + [179, 180, 181, 182, 365][rng.below(5)]
    line.day = day
    line.text = "{model.date(day)} {line.text.cut(' ').1 else panic("it begins with a date")}"
    line.fate = :later
    if edit line.news is some(:act(_, act)) { act.day = day }
  }

  mistyped
}

// The season up to the day, after which nobody acts and no quote passes an `until`'s limit.
pub fn Season.calm_after(self, today: Int, is_quoted: Bool = true) -> Season {
  var calm = Season { ..self, today, lines: @lines.filter(line => line.day <= today) }
  if not is_quoted { return calm }
  for day in today..100 {
    for market in model.Market.all { calm.add(day, "{model.date(day)} market {market.name} 104") }
  }

  calm
}

pub fn Season.add(edit self, day: Int, event: Str) {
  @lines.push(Line { day, subject: "", text: event, fate: :applied })
}

// Works out the fates and the models for the lines in the order that they arrived. This is slow.
pub fn Season.judged(self) -> Season {
  var judged = copy self, kept = List<Int>(), made_needless = List<Int>()
  for index, line in @lines {
    if line.news is none or line.day > @today + 180 { continue }
    reason = @why_too_late(index, kept, edit made_needless)
    if reason is none { kept.push(index) }
    if line.day > @today { continue }
    judged.lines[index].fate = if reason is some(why) { :too_late(why) } else { :refused }
  }

  for contract in 0..@models.size {
    run = @run(contract, kept, @today)
    for index in run.accepted + run.quoted { judged.lines[index].fate = :applied }
    judged.models[contract] = run.plain
  }

  judged
}

// A contract as of some day, with the positions of the events and the quotes that counted, and of
// the agreements that came after their delivery had finished.
data Run { plain: Model, accepted: List<Int>, quoted: List<Int>, needless: List<Int> }

fn Season.run(self, contract: Int, kept: [Int], day: Int) -> Run {
  var quotes = Quotes(), quoted = List<Int>(), own = List<(Int, Act)>()
  for index in kept {
    line = @lines[index]
    if line.day > day { continue }
    if line.news is some(:act(owner, act)) and owner == contract { own.push((index, act)) }
    if line.news is some(:quote(market, price)) and not quotes.has((market, line.day)) {
      quotes[(market, line.day)] = price
      quoted.push(index)
    }
  }

  own.sort_by(each => each.1.day)
  plain = @models[contract].relived(own.map(each => each.1), quotes, day)
  var accepted = List<Int>()
  for at, (_, fits) in plain.acts {
    if fits { accepted.push(own[at].0) }
  }

  Run { plain, accepted, quoted, needless: plain.needless.map(at => own[at].0) }
}

// If the line isn't too late, the agreements that it makes needless are added to `made_needless`.
fn Season.why_too_late(self, index: Int, above: [Int], edit made_needless: List<Int>) -> Text? {
  line = @lines[index]
  last_day = try above.map(at => @lines[at].day).max()
  var undone = List<Int>(), needless = List<Int>(), repriced = List<Text>()
  for contract, plain in @models {
    if line.news is some(:act(owner, _)) and owner != contract { continue }
    accepted = @run(contract, above, last_day).accepted
    settling = accepted + made_needless.filter(at => @lines[at].subject == "{plain.name}:")
    latest = settling.map(at => @lines[at].day).max() else continue
    if line.day >= latest { continue }
    after = @run(contract, above + [index], latest)
    needless += accepted.filter(at => after.needless.has(at))
    undone += accepted.filter(at => not after.accepted.has(at) and not after.needless.has(at))
    for id, price in @run(contract, above, latest).plain.prices() {
      if price is not none and after.plain.prices()[id] != price { repriced.push(plain.name) }
    }
  }

  if undone.min() is some(at) { return "entered too late: it would undo line {at + 1}" }
  if repriced.first() is some(name) {
    return "entered too late: it would change a fixed price of {name}"
  }

  made_needless += needless
  none
}
