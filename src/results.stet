// A room's finished games, and who has won them.
import fields
import server/backend { User }
import ../share/board { Side }
import ../share/play { Ending }
import ../share/sea { Chart }
import ./access
import ./account
import ./state { Game, State }

const listed_games = 20

// A game that was called off doesn't count as played.
pub data Standing {
  id: Text,
  name: Text,
  played: Int,
  smuggling_wins: Int,
  patrol_wins: Int,
  wins: Int,
}

pub Standing is fields.Fields

pub data PastGame {
  key number: Int,
  chart: Chart,
  started: Moment,
  ending: Ending,
  smugglers: List<Text>,
  patrol: List<Text>,
}

// The standings cover every game, though only the latest are listed.
pub data Results { standings: List<Standing>, latest: List<PastGame> }

export query of_room(user: User, db: State, room_id: Text) -> Results {
  claim if succeeds { access.is_seated(db, user, room_id) }

  room = access.room(db, user, room_id)
  games = access.games(db, user, room_id)
  standings = room.seats.map(seat => standing(db, seat.player_id, games))

  var latest = List<PastGame>()
  for place, game in reverse games {
    if latest.size == listed_games { break }
    :over(ending) = game.play.stage else continue
    latest.push(PastGame {
      number: place + 1,
      chart: game.play.chart,
      started: game.started,
      ending,
      smugglers: account.names_of(db, game.smugglers),
      patrol: account.names_of(db, game.patrol),
    })
  }

  Results { standings, latest }
}

fn standing(db: State, id: Str, games: [Game]) -> Standing {
  (smuggling_wins, patrol_wins) = (wins_as(:smugglers, id, games), wins_as(:patrol, id, games))
  Standing {
    id,
    name: account.name_of(db, id),
    played: games.count(game => game.side_of(id) is not none and game.play.winner() is not none),
    smuggling_wins,
    patrol_wins,
    wins: smuggling_wins + patrol_wins,
  }
}

fn wins_as(side: Side, id: Str, games: [Game]) -> Int {
  games.count(game => game.side_of(id) == side and game.play.winner() == side)
}
