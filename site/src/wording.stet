// How figures are written on every screen.
import ../../share/belongings { Belonging }
import ../../share/terms { Percent }

pub fn percent(rate: Percent) -> Text { "{"{rate}".replace(".0", "")}%" }

expect percent(10) == "10%" and percent(7.5) == "7.5%" and percent(0) == "0%"

pub fn title_of(belonging: Belonging) -> Text {
  if belonging.quantity == 1 { return belonging.description }
  "{belonging.description} × {belonging.quantity}"
}

pub fn age(belonging: Belonging) -> Text {
  years = belonging.years.with_noun("year", "years")
  months = belonging.months.with_noun("month", "months")
  match (belonging.years, belonging.months) {
    (0, 0) => "new"
    (0, _) => "{months} old"
    (_, 0) => "{years} old"
    else => "{years} {months} old"
  }
}
