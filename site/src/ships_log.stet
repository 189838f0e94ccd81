// Every turn so far, with the reason for each change to the marks.
import icons { Icon }
import ../../share/known { Known }
import ./sides { SideIcon }
import ./story { Line }
import ./words

pub view ShipsLog(known: Known) {
  live turns = story.turns(known)

  if @turns.is_empty() {
    <p class="empty">"All is quiet so far."</p>
  } else {
    <ol class="log">
      for report in @turns {
        <li class="side-{report.side.name}">
          <span class="when"><SideIcon side={report.side}/>{words.clock_time(report.hour)}</span>
          <Lines lines={report.lines}/>
        </li>
      }
    </ol>
  }
}

pub view Lines(lines: List<Line>) {
  <p class="lines">
    for i, line in lines key i {
      <span class="line-{line.kind.name}">
        if line.kind is :secret { <Icon name={icons.eye_off}/> }
        "{line.text} "
      </span>
    }
  </p>
}
