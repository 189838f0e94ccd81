// What a visitor sees in place of any screen that needs an account.
import router
import ../../share/known { Known }
import ./game_board { GameBoard }
import ./sample_game
import ./sign_in { SignInForm }

pub view Welcome() {
  <div class="welcome">
    <div class="stack">
      <h1>"Three banks of fog." <br/> "One boat."</h1>
      <p class="pitch">
        if router.segments().first() == "join" {
          "You've been invited to a game. Sign in or pick a name, and you can take your seat."
        } else {
          "Smugglers steer the fog in plain sight, and slip their boat from bank to bank. The harbor patrol has one cutter, three searches, and until dawn. For 2 to 12 friends."
        }
      </p>
      <SignInForm/>
      <p class="muted">
        "Or " <a href="/practice/patrol">"try a game against the computer"</a> ", with no account."
      </p>
    </div>
    <div class="scene">
      <GameBoard known={Known { play: sample_game.game }} done={18}/>
    </div>
  </div>
}
