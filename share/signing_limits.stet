// How high an adjuster's limit has to be. Signing, the desk and the page's meter all go by this.
import ./money { Usd }

// Refusing money takes as much authority as paying it.
pub fn limit_needed(running_total: Usd, total_as_listed: Usd) -> Usd {
  max(running_total, total_as_listed)
}
