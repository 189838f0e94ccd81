// How a game ended.
import ../../share/play { Ending }
import ./words

pub view ResultCard(ending: Ending, children: view()) {
  <div class="card result side-{ending.winner()?.name else "watching"}">
    <div role="status">
      <h2>{words.result_title(ending)}</h2>
      <p>{words.ending(ending)}</p>
    </div>
    children()
  </div>
}
