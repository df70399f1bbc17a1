// The phrases that the report, the remainder and the reasons share.
part of terms

// As in "washed or natural".
pub fn Choice.menu(self) -> Text { @alternatives.map(each => each.name).join(" or ") }

// As in "FNC plus 800".
pub fn Formula.wording(self) -> Text {
  if @premium == 0 { @market } else { "{@market} plus {@premium.with_commas()}" }
}

// As in "until FNC above 30,000".
pub fn End.wording(self) -> Text {
  match self {
    :date(date) => "until {date}"
    :limit(limit) => "until {limit.market} {limit.side.name} {limit.price.with_commas()}"
  }
}
