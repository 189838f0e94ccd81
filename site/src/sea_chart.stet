// Draws a chart, and the pieces that go on it.
import ../../share/banks { Bank }
import ../../share/sea { Chart, Square, all_squares, column_letters, grid_size }

// The drawing has 100 units to a square. Its children are laid over the water, each in an
// `OnSquare`.
pub view SeaChart(chart: Chart, children: view(), ...div) {
  <div class="sea" ...>
    <svg viewBox="0 0 700 770" aria-hidden="true">
      for line in 1..grid_size {
        <path class="grid-line" d="M{line * 100} 0V700M0 {line * 100}H700"/>
      }
      <Coast/>
      for square in all_squares key square.label() {
        <g transform="translate({square.column * 100} {square.row * 100})">
          if chart.is_rock(square) {
            <Rock/>
          } else if chart.is_cove(square) {
            <Cove/>
          } else if (square.column * 3 + square.row * 5) % 7 == 1 {
            <path class="wave" d="M30 62q7-8 14 0q7-8 14 0q7-8 14 0"/>
          }
        </g>
      }
      for i in 0..grid_size {
        <text class="coordinate" x={i * 100 + 50} y="758">{column_letters[i]}</text>
        <text class="coordinate" x="11" y={i * 100 + 56}>"{i + 1}"</text>
      }
    </svg>
    <div class="pieces">children()</div>
  </div>
}

view Coast() {
  <path class="sand" d="M0 700q60 12 120 3t130 2 120-2 140 3 190-6V770H0z"/>
  <path class="land" d="M0 722q70 14 140 2t130 4 150-4 130 4 150-8V770H0z"/>
}

view Rock() {
  <g>
    <ellipse class="surf" cx="50" cy="70" rx="42" ry="14"/>
    <path class="stone" d="M16 72l10-28 14-6 8-20 18 14 6 16 12 24z"/>
    <path class="stone-shade" d="M48 18l18 14 6 16 12 24H52l4-26z"/>
  </g>
}

view Cove() {
  <g>
    <rect class="cove-water" x="5" y="5" width="90" height="90" rx="12"/>
    <text class="cove-label" x="50" y="56">"COVE"</text>
    <path class="jetty" d="M42 90h16v44H42z"/>
    <path class="cottage" d="M66 160v-20l15-13 15 13v20z"/>
    <circle class="lamp-glow" cx="50" cy="112" r="17"/>
    <circle class="lamp" cx="50" cy="112" r="5"/>
    <rect class="lamp" x="77" y="143" width="8" height="9"/>
  </g>
}

pub view OnSquare(square: Square, children: view(), ...div) {
  <div
    class="square"
    style.left="{F64(square.column) * 100.0 / F64(grid_size)}%"
    style.top="{F64(square.row) * 100.0 / F64(grid_size)}%"
    ...
  >
    children()
  </div>
}

pub view Fog(bank: Bank, is_thin: Bool = false) {
  <div class="fog bank-{bank.name}" class.thin={is_thin}></div>
}

pub view Cutter() {
  <svg class="cutter" viewBox="0 0 100 100" aria-hidden="true">
    <path class="cutter-sail" d="M52 14l26 46H52zM46 24v36H24z"/>
    <path class="cutter-flag" d="M49 4l17 5-17 5z"/>
    <path class="mast" d="M49 4v62"/>
    <path class="cutter-hull" d="M14 65h72L74 83H24z"/>
    <path class="cutter-stripe" d="M18 71h64l-3 4H20z"/>
  </svg>
}
