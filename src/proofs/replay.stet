// How the proof keeps count of the events whose day has come.
part of replay

spec fn times_visited(own: [Event], days: [Date], line: Int) -> Int {
  own.count(event => event.line == line and days.has(event.date))
}

proof fn one_more_day(own: [Event], days: [Date], day: Date, line: Int) {
  require not days.has(day)
  claim times_visited(own, days + [day], line)
    == times_visited(own, days, line) + times_listed(own.filter(event => event.date == day), line)
}
