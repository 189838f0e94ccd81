// A proof that what the server sends doesn't depend on where the boat is. Only the prover calls it.
import server/backend { User }
import server/private_rows { Private }
import ./games
import ./state { GameKey, State, Track }

type Reply<T, E> = sent(T) | refused(E)

fn reply<T, E>(query: fn() -> T fails E) -> Reply<T, E> {
  :sent(query() catch refusal { return :refused(refusal) })
}

// Take a game that isn't over, and anyone who isn't one of its smugglers. Putting its boat anywhere
// else makes no difference to what they're sent for that game, or for any other.
pub fn the_boat_is_never_shown(
  user: User,
  edit db: State,
  key: GameKey,
  other_track: Private<Track>,
  asked: GameKey,
) -> ProofOnly<Bool> fails nothing {
  claim result

  game = db.games.get(key) else return proof_only(true)
  if game.play.stage is :over(_) or game.smugglers.has(user.id) { return proof_only(true) }
  before = reply(() => games.show(user, db, asked.0, asked.1))
  db.tracks.put(key, other_track)
  after = reply(() => games.show(user, db, asked.0, asked.1))
  proof_only(identical(before, after))
}
