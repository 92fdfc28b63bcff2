// How figures are written on every screen.
import locale
import ../../share/money { Usd }
import ../../share/terms { Percent }

pub fn dollars(amount: Usd) -> Text { locale.money(amount, "USD") }

pub fn percent(rate: Percent) -> Text { "{"{rate}".replace(".0", "")}%" }

expect percent(10) == "10%" and percent(7.5) == "7.5%" and percent(0) == "0%"
