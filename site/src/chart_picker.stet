// The charts that a room can play on. Only its host can choose.
import ../../share/banks { Bank }
import ../../share/board { Board }
import ../../share/sea { Chart }
import ../../src/rooms { RoomView }
import ../../src/setup
import ./sea_chart { Cutter, Fog, OnSquare, SeaChart }

pub view ChartPicker(room: RoomView) {
  <div class="charts" role="group" aria-label="Chart">
    for chart in Chart.all {
      <button
        class="plain chart"
        aria-label={chart.title}
        aria-pressed={chart == room.chart}
        disabled={not room.is_mine}
        on.click={await Server.setup.set_chart(room.id, chart)}
      >
        <Thumbnail chart={chart}/>
        <strong>{chart.title}</strong>
        <small class="muted">{chart.summary}</small>
      </button>
    }
  </div>
}

pub view Thumbnail(chart: Chart) {
  live board = Board(chart)

  <SeaChart chart={chart}>
    for bank in Bank.all {
      <OnSquare square={@board.fog.of(bank)}><Fog bank={bank}/></OnSquare>
    }
    <OnSquare square={@board.cutter}><Cutter/></OnSquare>
  </SeaChart>
}
