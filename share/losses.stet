// The event that a claim is about, and how far that claim has got.
import time

pub table Cause | label: Str {
  burst_pipe    | "Burst pipe"
  leak          | "Appliance or roof leak"
  fire          | "Fire or smoke"
  storm         | "Storm"
  break_in      | "Break-in"
  other         | "Other damage"
}

pub type Address = Text
  where not it.is_blank() and it.char_count() <= 200, "Enter an address of up to 200 characters."

pub type Story = Text
  where not it.is_blank() and it.char_count() <= 2_000,
    "Say what happened, in up to 2,000 characters."

pub data Loss { cause: Cause = :burst_pipe, date: time.Date, address: Address, story: Story }

// The code of the refusal that a report gets when there's a near claim to warn of first.
pub const near_claim_code = "near_claim"

pub table Status | label: Str {
  not_sent       | "Not sent"
  in_review      | "In review"
  ready          | "Ready to sign"
  settled        | "Settled"
}
