// All that's saved about one loss.
import ../share/losses { Loss }

pub data ClaimFile { loss: Loss, reported_at: Moment }
