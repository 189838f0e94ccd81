// Who is playing on each side of a game.
import ../../share/board { Side }
import ../../src/games { GameView }
import ./names { Names }
import ./sides { SideIcon }

pub view Crews(game: GameView) {
  <div class="crews">
    <Crew side={:smugglers} names={game.smugglers} is_mine={game.my_side == :smugglers}/>
    <Crew side={:patrol} names={game.patrol} is_mine={game.my_side == :patrol}/>
  </div>
}

view Crew(side: Side, names: List<Text>, is_mine: Bool) {
  <p class="crew side-{side.name}">
    <strong><SideIcon side={side}/>{side.title}</strong>
    <span class="members">
      <span class="whole-words"><Names names={names}/></span>
      if is_mine { <span class="badge">"Your side"</span> }
    </span>
  </p>
}
