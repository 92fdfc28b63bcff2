// How figures and roles are written on every screen.
import locale
import ../../share/belongings { Belonging }
import ../../share/money { dollars }
import ../../share/receipts { Purchase }
import ../../share/terms { Cover, Percent }
import ../../src/overview { Progress }
import ../../src/roles { Role }

pub fn percent(rate: Percent) -> Text { "{"{rate}".replace(".0", "")}%" }

expect percent(10) == "10%" and percent(7.5) == "7.5%" and percent(0) == "0%"

pub fn age(belonging: Belonging) -> Text {
  years = belonging.years.with_noun("year", "years")
  months = belonging.months.with_noun("month", "months")
  match (belonging.years, belonging.months) {
    (0, 0) => "new"
    (0, _) => "{months} old"
    (_, 0) => "{years} old"
    else => "{years} {months} old"
  }
}

// What an item's wear was worked out from.
pub fn wear_basis(belonging: Belonging, cover: Cover) -> Text {
  basis = "{age(belonging)}, at {percent(cover.wear_rate)} a year"
  if not belonging.is_held_at_ceiling(cover) { return basis }
  "{basis}, held at the ceiling of {percent(cover.wear_ceiling)}"
}

pub fn purchase_words(purchase: Purchase) -> Text {
  "{purchase.quantity} bought on {locale.date(purchase.day)} for {dollars(purchase.spent)}"
}

pub fn progress_words(progress: Progress) -> Text {
  count = "{progress.replaced} of {progress.replaced + progress.left} replaced"
  if progress.left == 0 { return count }
  "{count}, with {dollars(progress.wear_left)} of wear on the rest"
}

pub fn days(count: Int) -> Text { count.with_noun("day", "days") }

pub table role_label(role: Role) -> Str {
  :policyholder => "Policyholder"
  :adjuster     => "Adjuster"
  :manager      => "Manager"
}
