// The way from a room into its game.
import router
import ../../share/board { Side }
import ../../src/games
import ../../src/rooms { RoomView }

pub view NextGame(room: RoomView) {
  var known_game = room.game_under_way
  live is_ready = Side.all.all(side => room.players.any(player => player.side == side))

  // A game that starts while this is on the screen takes everyone to it. One that was already
  // under way doesn't, or nobody could come back to the room.
  task follow_the_start {
    restart on room.game_under_way

    number = room.game_under_way else return
    if number != @known_game { router.push("/rooms/{room.id}/games/{number}") }
  }

  <div class="card next-game">
    if room.game_under_way is some(number) {
      <h2>"Game {number} is under way"</h2>
      <a class="button primary" href="/rooms/{room.id}/games/{number}">"Go to the game"</a>
    } else if room.is_mine {
      <h2>
        if @is_ready { "Ready when you are" } else { "Put someone on each side" }
      </h2>
      <button
        class="primary"
        disabled={not @is_ready}
        on.click={_ = await Server.games.start(room.id)}
      >
        "Start the game"
      </button>
    } else {
      <h2>"Waiting for the host"</h2>
      <p class="muted">"You'll be taken to the game when it starts."</p>
    }
  </div>
}
