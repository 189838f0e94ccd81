// Giving up, which is only an offer if the side votes.
import widgets/dialog
import ../../src/games { GameView }
import ../../src/orders
import ./names { Names }
import ./words

pub view GiveUpButton(game: GameView) {
  fn give_up() {
    (question, detail, accept) = if game.huddle is none {
      ("Give up?", "Your whole side loses this game.", "Concede the game")
    } else {
      (
        "Offer to give up?",
        "Your side loses once more than half of it have offered.",
        "Make the offer",
      )
    }

    if await dialog.confirm(question, detail, accept: accept, is_destructive: true) {
      await Server.orders.give_up(game.room_id, game.number)
    }
  }

  <button
    class="ghost small"
    disabled={game.huddle?.has_offered == true}
    on.click={await give_up()}
  >
    "Give up"
  </button>
}

pub view Offers(game: GameView, side_size: Int) {
  huddle = game.huddle else return

  if not huddle.offers.is_empty() {
    <div class="card row offers">
      <p role="status">
        <Names names={huddle.offers}/>
        " offered to give up. It takes {words.majority(side_size)}."
      </p>
      if huddle.has_offered {
        <button
          class="small"
          on.click={await Server.orders.withdraw_offer(game.room_id, game.number)}
        >
          "Withdraw my offer"
        </button>
      }
    </div>
  }
}
