// A room's players, by the side that they'll be on in its next game.
import avatar { Avatar }
import icons { Icon }
import widgets/dialog
import ../../share/board { Side }
import ../../src/invitations
import ../../src/rooms { Player, RoomView }
import ../../src/setup

pub view Sides(room: RoomView) {
  <div class="sides">
    <Team room={room} side={Side.smugglers} job="Steer the fog, and bring the boat ashore."/>
    <Team room={room} side={Side.patrol} job="Sail the cutter, and find the boat before it lands."/>
    if room.players.any(player => player.side is none) {
      <Team room={room} side={none} job="They see only what the patrol sees."/>
    }
  </div>
}

view Team(room: RoomView, side: Side?, job: Str) {
  live players = room.players.filter(player => player.side == side)

  <div class="card team side-{side?.name else "watching"}">
    <h3><SideIcon side={side}/>{side?.title else "Watching"}</h3>
    <p class="muted">{job}</p>
    <ul class="list" tabindex="-1">
      for player in @players { <PlayerRow room={room} player={player}/> }
      if @players.is_empty() { <li class="muted">"Nobody yet"</li> }
    </ul>
  </div>
}

pub view SideIcon(side: Side?) {
  match side {
    some(:smugglers) => <Icon name={icons.cloud_fog}/>
    some(:patrol) => <Icon name={icons.sailboat}/>
    none => <Icon name={icons.eye}/>
  }
}

view PlayerRow(room: RoomView, player: Player) {
  <li>
    <Avatar name={player.name} aria-hidden="true"/>
    <div>
      <bdi class="name">{player.name}</bdi>
      if player.is_host { <small>"Host"</small> }
    </div>
    if room.is_mine {
      <span class="moves">
        for side in Side.all if player.side != side {
          <button
            class="small"
            aria-label="Move {player.name} to the {side.name}"
            on.click={await Server.setup.set_side(room.id, player.id, side)}
          >
            "To {side.name}"
          </button>
        }
        if player.side is not none {
          <button
            class="ghost small"
            aria-label="Have {player.name} watch"
            on.click={await Server.setup.set_side(room.id, player.id, none)}
          >
            "Watch"
          </button>
        } else if not player.is_host {
          <RemoveButton room_id={room.id} player={player}/>
        }
      </span>
    }
  </li>
}

view RemoveButton(room_id: Str, player: Player) {
  <button
    class="ghost small"
    aria-label="Remove {player.name}"
    on.click={
      detail = "The room gets a new code, so they'd need a new invitation to come back."
      if await dialog.confirm(
        "Remove {player.name}?",
        detail,
        accept: "Remove",
        is_destructive: true,
      ) {
        await Server.invitations.remove(room_id, player.id)
      }
    }
  >
    "Remove"
  </button>
}
