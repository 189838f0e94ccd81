// A room's standings, and the games that can be replayed.
import extra/data_table
import ../../src/results { PastGame, Results, Standing }
import ./names { Names }
import ./server_clock { TimeAgo }
import ./words

pub view Scores(room_id: Str, results: Results) {
  if not results.latest.is_empty() {
    <section class="stack">
      <h2>"Standings"</h2>
      <Standings standings={results.standings}/>
    </section>
    <section class="stack">
      <h2>"Latest games"</h2>
      <ul class="list past-games">
        for game in results.latest { <PastGameRow room_id={room_id} game={game}/> }
      </ul>
    </section>
  }
}

view Standings(standings: List<Standing>) {
  live columns = [
    data_table.column("name", "Player"),
    data_table.column("wins", "Wins"),
    data_table.column("smuggling_wins", "Smuggling"),
    data_table.column("patrol_wins", "On patrol"),
    data_table.column("played", "Played"),
  ]
  live table = data_table.table(standings, row => row.id, @columns, default_sort: "-wins")

  <data_table.Table table={@table} label="Standings" cards={false}/>
}

view PastGameRow(room_id: Str, game: PastGame) {
  <li class="side-{game.ending.winner()?.name else "watching"}">
    <div>
      <strong class="verdict">"{words.result_title(game.ending)}. "</strong>
      {words.ending(game.ending)}
      <small>
        <Names names={game.smugglers}/>
        " smuggling, "
        <Names names={game.patrol}/>
        " on patrol · {game.chart.title} · "
        <TimeAgo at={game.started}/>
      </small>
    </div>
    <a class="button small" href="/rooms/{room_id}/games/{game.number}">
      "Replay game {game.number}"
    </a>
  </li>
}
