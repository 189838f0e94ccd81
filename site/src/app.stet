// The page. Each screen is a view with an address, in one of the files that's imported here.
import calls { CallError }
import ./account_screen
import ./game_screen
import ./home_screen
import ./join_screen
import ./layout { Shell }
import ./practice_screen
import ./room_screen
import ./rules_screen
import ./server_clock
import ./welcome { Welcome }

// The device's clock may be out, or be changed at any moment, so nothing that's shown goes by it.
claim never uses Clock.now except [server_clock.read_device]

// This takes a screen's place if there's no such address, or if a query that the screen awaits is
// refused.
view ErrorPage(error: CallError) at else in Shell {
  // If a session has just ended, the layout is already offering a sign-in.
  if error.kind is :signed_out and not Server.session_ended {
    <Welcome/>
  } else {
    <div class="empty">
      <h1>{error.message}</h1>
      <a href="/">"Go to your rooms"</a>
    </div>
  }
}
