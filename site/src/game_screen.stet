// One of a room's games, as a player or a watcher sees it.
import icons { Icon }
import router
import widgets/dialog
import ../../src/chat
import ../../src/games { GameView }
import ../../src/orders
import ./crews { Crews }
import ./direct_turn { DirectCard, DirectHelm }
import ./game_table { GameTable }
import ./game_tabs { GameTabs }
import ./game_title { GameTitle }
import ./game_view
import ./giving_up { GiveUpButton }
import ./last_action { LastAction }
import ./layout { Shell }
import ./sketchpad { sketchpad }
import ./voting_turn { VotingCards, VotingHelm }

view GameScreen(room_id: Text, number: Int) at "/rooms/{room_id}/games/{number}" in Shell {
  live game = await Server.games.show(room_id, number)
  live side_talk = await Server.chat.list(room_id, number)
  live room_talk = await Server.chat.list(room_id, none)
  live known = game_view.known(@game)
  live pad = sketchpad(@game, @known)

  <GameTitle game={@game}/>
  <GameTable known={@pad.sketch}>
    view heading() { <Heading game={@game}/> }
    view on_sea() {
      if @game.huddle is none {
        <DirectHelm game={@game}/>
      } else {
        <VotingHelm game={@game} pad={@pad}/>
      }
    }
    view turn() {
      if @game.huddle is some(huddle) {
        <VotingCards game={@game} huddle={huddle} pad={@pad}/>
      } else {
        <DirectCard game={@game} known={@known}/>
      }
    }
    view what_next() { <WhatNext game={@game}/> }
    view beside() {
      <Crews game={@game}/>
      if @game.last_action is some(action) { <LastAction action={action}/> }
      <GameTabs game={@game} known={@known} side_talk={@side_talk} room_talk={@room_talk}/>
    }
  </GameTable>
}

view Heading(game: GameView) {
  <a class="button ghost icon" href="/rooms/{game.room_id}" aria-label="Back to the room">
    <Icon name={icons.arrow_left}/>
  </a>
  <hgroup>
    <h1>{game.room_name}</h1>
    <p>"Game {game.number} · {game.play.chart.title}"</p>
  </hgroup>
  if not game.play.is_over() {
    if game.my_side is not none { <GiveUpButton game={game}/> }
    if game.is_host { <CallOffButton game={game}/> }
  }
}

view CallOffButton(game: GameView) {
  <button
    class="ghost small"
    on.click={
      detail = "It ends with no winner, and everyone sees where the boat was."
      if await dialog.confirm(
        "Call off this game?",
        detail,
        accept: "End the game",
        is_destructive: true,
      ) {
        await Server.orders.call_off(game.room_id, game.number)
      }
    }
  >
    "Call off"
  </button>
}

view WhatNext(game: GameView) {
  if game.game_under_way is some(number) {
    <a class="button primary" href="/rooms/{game.room_id}/games/{number}">
      "Game {number} has begun. Go to it"
    </a>
  } else if game.is_host and game.is_latest {
    <button
      class="primary"
      on.click={
        number = await Server.games.rematch(game.room_id, game.number)
        router.push("/rooms/{game.room_id}/games/{number}")
      }
    >
      "Swap sides and play again"
    </button>
  }
  <a class="button ghost" href="/rooms/{game.room_id}">"See the standings"</a>
}
