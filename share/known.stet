// A game as one player or watcher knows it.
import ./banks { Bank }
import ./board { Side }
import ./play { Play }
import ./referee { Truth }
import ./secret { Secret }

// `secret` is none if it isn't theirs to know.
pub data Known { play: Play, secret: Secret? = none }

pub fn revealed(truth: Truth) -> Known { Known { play: truth.play, secret: truth.secret } }

// This is for a practice game. On the server, src/access.stet says who knows what.
pub fn known_to(side: Side, truth: Truth) -> Known {
  if side is :smugglers or truth.play.is_over() {
    revealed(truth)
  } else {
    Known { play: truth.play }
  }
}

// Where the boat was once `done` moves had been made, if they know of a boat.
pub fn Known.boat_after(self, done: Int) -> Bank? { @secret?.track.get(done) }

// Where the boat was as the last of `done` moves was made, or as it was hidden if that's none, and
// where any slips had taken it by the next.
pub fn Known.passage(self, done: Int) -> (Bank, Bank)? {
  from = if done == 0 { @secret?.hiding_place() } else { @boat_after(done - 1) }
  (try from, try @boat_after(done))
}

// The game for them to try their orders on. The referee refuses the patrol the same orders wherever
// the boat is, so a made-up secret will do.
pub fn Known.for_rehearsal(self) -> Truth {
  Truth { play: @play, secret: @secret else made_up(@play) }
}

fn made_up(play: Play) -> Secret {
  if play.stage is :hiding { return Secret {} }
  Secret { track: List.filled(play.moves.size + 1, Bank.haar) }
}
