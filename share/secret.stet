// The boat's secret, which only its smugglers know until the game ends.
import bytes { Bytes }
import ./banks { Bank }

// The track has the bank that the boat was in as each move was made, and then the one it's in now.
// It's empty until the boat is hidden. Since it starts at the first move, `early_slip_from` has the
// hiding place if the boat had left that by then.
pub data Secret { track: List<Bank> = [], early_slip_from: Bank? = none }

pub Secret is Bytes { track as "banks" }  // That's its name in saved games.

pub fn Secret.boat(self) -> Bank? { @track.last() }

pub fn Secret.hiding_place(self) -> Bank? {
  if @early_slip_from is some(bank) { bank } else { @track.first() }
}
