// How to play, beside a game to step through. Visitors can read it.
import ../../share/board { Side }
import ./game_board { GameBoard }
import ./layout { Shell }
import ./practice_screen { PracticeLinks }
import ./replay { ReplayControls }
import ./sample_game
import ./sides { SideIcon }

view RulesScreen() at "/rules" in Shell {
  <title>"How to play"</title>
  <div class="rules">
    <div class="stack">
      <hgroup>
        <h1>"How to play"</h1>
        <p>"Three banks of fog drift toward the coast. One of them hides a boat."</p>
      </hgroup>
      <PracticeLinks/>
      <SideRules side={:smugglers} goal="Land the boat in a cove by dawn.">
        <li><b>"Hide "</b>"the boat in one bank before the first turn. Only your side sees it."</li>
        <li>
          <b>"Drift "</b>
          "every bank one square each turn, in any order. Rocks, other fog and the cutter block the way, and a bank that's hemmed in stays put."
        </li>
        <li>
          <b>"Slip "</b>
          "the boat into another bank whenever the two touch during your turn. Nobody is told whether you did."
        </li>
        <li>
          <b>"Land "</b>"at the start of your turn, if the boat lay in a cove through the patrol's."
        </li>
      </SideRules>
      <SideRules side={:patrol} goal="Find the boat, or keep it at sea until dawn.">
        <li><b>"Sail "</b>"the cutter one square each turn, or stay where you are."</li>
        <li>
          <b>"Search "</b>
          "a bank that touches the cutter, which ends your turn. If the boat is there, you win. You have only three searches."
        </li>
      </SideRules>
      <div class="card stack">
        <h2>"Reading the sea"</h2>
        <ul>
          <li>
            <b>"A ? marks every bank that could hold the boat. "</b>
            "A failed search clears it, until that bank touches a marked one in the smugglers' turn."
          </li>
          <li>
            <b>"Corners don't count. "</b>"Pieces move and touch only along a square's sides."
          </li>
          <li>
            <b>"Dawn comes after eight turns each. "</b>
            "A boat that's in a cove then lands, and any other is caught."
          </li>
          <li>
            <b>"Anyone on a side can give its orders, "</b>
            "unless the host picks “Sides vote”. Agree on a plan in your side's chat."
          </li>
        </ul>
      </div>
      <Voting/>
    </div>
    <Sample/>
  </div>
}

view SideRules(side: Side, goal: Str, children: view()) {
  <div class="card stack side side-{side.name}">
    <h2><SideIcon side={side}/>"{side.title}: {goal}"</h2>
    <ul>children()</ul>
  </div>
}

view Voting() {
  <div class="card stack voting">
    <h2>"When sides vote"</h2>
    <ul>
      <li>
        <b>"Draft "</b>
        "your side's turn on the sea, where nobody else sees it. A side of one just moves."
      </li>
      <li>
        <b>"Propose "</b>
        "it by ending the turn, searching or landing. Hiding the boat is a plan by itself. Only your side sees its plans."
      </li>
      <li>
        <b>"Back "</b>
        "one plan, after a look at it on the sea. Proposing a plan backs it, and you can switch or withdraw. A plan is played as soon as more than half of the side back it."
      </li>
      <li>
        <b>"The first plan starts a countdown of 90 seconds. "</b>
        "When it runs out, the plan with most backers is played, and a tie goes to the oldest."
      </li>
      <li>
        <b>"Giving up is an offer, "</b>
        "which stands until you withdraw it. Your side gives up once more than half have offered."
      </li>
    </ul>
  </div>
}

view Sample() {
  var shown: Int? = 0

  <div class="stack sample">
    <GameBoard known={sample_game.revealed} done={@shown else 0}/>
    <ReplayControls known={sample_game.revealed} shown={edit @shown}/>
  </div>
}
