// How the sides of a game decide on their moves.

pub table Mode | title: Str     | summary: Str {
  anyone_moves | "Anyone moves" | "Whoever gives an order moves for their whole side."
  sides_vote   | "Sides vote"   | "A side of two or more drafts its turn in private, and votes on it."
}
