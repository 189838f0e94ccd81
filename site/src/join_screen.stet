// What an invitation's link opens.
import router
import ../../src/invitations
import ./layout { Shell }

view JoinScreen(code: Text) at "/join/{code}" in Shell {
  live invitation = await Server.invitations.show(code)

  <title>"Join {@invitation.room_name}"</title>
  <div class="card stack sign-in">
    <hgroup>
      <h1>{@invitation.room_name}</h1>
      <p>
        "Hosted by " <bdi>{@invitation.host}</bdi>
        ", with {@invitation.player_count.with_noun("player", "players")}"
      </p>
    </hgroup>
    <button
      class="primary"
      on.click={
        id = await Server.invitations.accept(code)
        router.replace("/rooms/{id}")
      }
    >
      "Take a seat"
    </button>
  </div>
}
