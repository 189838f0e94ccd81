// One game, as a player or a watcher sees it.
import icons { Icon }
import tab
import widgets/dialog
import ../../share/board { Move, Side }
import ../../src/chat
import ../../src/games { GameView }
import ../../src/orders
import ./game_board { GameBoard }
import ./game_tabs { GameTabs }
import ./gauges { Gauges }
import ./helm { Helm }
import ./layout { Shell }
import ./replay { ReplayControls }
import ./result_card { ResultCard }
import ./sides { SideIcon }
import ./turn_card { TurnCard }
import ./words

view GameScreen(room_id: Text, number: Int) at "/rooms/{room_id}/games/{number}" in Shell {
  live game = await Server.games.show(room_id, number)
  live side_talk = await Server.chat.list(room_id, number)
  live room_talk = await Server.chat.list(room_id, none)
  live play = @game.play
  live track = @game.track else []
  live is_my_turn = @game.my_side is not none and @play.turn() == @game.my_side

  // A replay shows only the first few moves.
  var replayed: Int? = none
  live done = @replayed else @play.moves.size
  live moves: List<Move> = @play.moves[..@done]

  // A hidden tab doesn't follow changes, but its title should still say whose turn it is.
  task watch_while_hidden {
    run while not tab.visible and not @play.is_over()

    loop {
      await sleep(10s)
      Server.refresh()
    }
  }

  <title>"{if @is_my_turn { "Your turn · " } else { "" }}{@game.room_name}"</title>
  <div class="game">
    <Heading game={@game}/>
    <div class="water">
      <GameBoard chart={@play.chart} moves={@moves} track={@track}>
        if @is_my_turn { <Helm game={@game}/> }
      </GameBoard>
    </div>
    <div class="panel">
      <Gauges play={@play} done={@done}/>
      if @play.stage is :over(ending) {
        <ResultCard game={@game} ending={ending}>
          if not @play.moves.is_empty() {
            <ReplayControls play={@play} track={@track} shown={edit @replayed}/>
          }
        </ResultCard>
      } else {
        <TurnCard game={@game} turn={@play.board().turn}/>
      }
      <Crew side={:smugglers} names={@game.smugglers} is_mine={@game.my_side == :smugglers}/>
      <Crew side={:patrol} names={@game.patrol} is_mine={@game.my_side == :patrol}/>
      <GameTabs game={@game} side_talk={@side_talk} room_talk={@room_talk}/>
    </div>
  </div>
}

view Heading(game: GameView) {
  <header class="heading">
    <a class="button ghost icon" href="/rooms/{game.room_id}" aria-label="Back to the room">
      <Icon name={icons.arrow_left}/>
    </a>
    <hgroup>
      <h1>{game.room_name}</h1>
      <p>"Game {game.number} · {game.play.chart.title}"</p>
    </hgroup>
    if not game.play.is_over() {
      if game.my_side is not none { <GiveUpButton game={game}/> }
      if game.is_host { <CallOffButton game={game}/> }
    }
  </header>
}

view GiveUpButton(game: GameView) {
  <button
    class="ghost small"
    on.click={
      detail = "Your whole side loses this game."
      if await dialog.confirm(
        "Give up?",
        detail,
        accept: "Concede the game",
        is_destructive: true,
      ) {
        await Server.orders.give_up(game.room_id, game.number)
      }
    }
  >
    "Give up"
  </button>
}

view CallOffButton(game: GameView) {
  <button
    class="ghost small"
    on.click={
      detail = "It ends with no winner, and everyone sees where the boat was."
      if await dialog.confirm(
        "Call off this game?",
        detail,
        accept: "End the game",
        is_destructive: true,
      ) {
        await Server.orders.call_off(game.room_id, game.number)
      }
    }
  >
    "Call off"
  </button>
}

view Crew(side: Side, names: List<Text>, is_mine: Bool) {
  <p class="crew side-{side.name}">
    <strong><SideIcon side={side}/>{side.title}</strong>
    <span>{words.listed(names)}</span>
    if is_mine { <span class="badge">"Your side"</span> }
  </p>
}
