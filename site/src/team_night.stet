// Every engineer's night, one above another on the same scale.
import avatar { Avatar }
import ../../share/spans { Span }
import ../../src/board { Board, BoardRow }
import ./night_figures { Figures, VerdictBadge }
import ./timeline { Axis, Legend, NightMarks, RestMark, ShiftLane, Timeline }
import ./times { when_text }

pub view TeamNight(board: Board, own_id: Str) {
  live own_first = board.rows.sorted_by(row => row.engineer.id != own_id)

  <div class="card team-night">
    <div class="scale"><Axis clock={board.clock} day={board.day}/></div>
    <ul>
      for row in @own_first key row.engineer.id { <EngineerRow board={board} row={row}/> }
    </ul>
    <Legend has_shifts={true} has_private={board.rows.any(row => row.summary is none)}/>
  </div>
}

view EngineerRow(board: Board, row: BoardRow) {
  live clock = board.clock
  live engineer = row.engineer
  live is_latest = board.day.morning == @clock.latest_morning
  live back = if @is_latest { @engineer.resting_until } else { none }

  <li aria-label={@engineer.name}>
    <div class="person">
      <Avatar name={@engineer.name}/>
      <div>
        if row.summary is none {
          <b>{@engineer.name}</b>
        } else {
          <a href="/log/{@engineer.id}?until={board.day.morning}"><b>{@engineer.name}</b></a>
        }
        if @is_latest {
          <Availability board={board} row={row}/>
        } else if row.summary is some(summary) {
          <VerdictBadge verdict={summary.verdict}/>
        }
      </div>
    </div>
    <div class="lanes">
      if row.summary is some(summary) { <Figures summary={summary}/> }
      <Timeline clock={@clock} day={board.day} is_private={row.summary is none}>
        if row.summary is some(summary) {
          <NightMarks clock={@clock} day={board.day} summary={summary}/>
        }

        // A teammate's log is private, and a rest may be left over from the night before.
        if row.summary?.rest is none and @back is some(end) and @clock.now < end {
          <RestMark clock={@clock} day={board.day} rest={Span { start: @clock.now, end }}/>
        }
      </Timeline>
      <ShiftLane clock={@clock} day={board.day} shifts={board.shifts} engineer_id={@engineer.id}/>
    </div>
  </li>
}

view Availability(board: Board, row: BoardRow) {
  if row.is_on_incident {
    <span class="status danger">"On an incident"</span>
  } else if row.engineer.resting_until is some(back) {
    <span class="status warning">"Resting until {when_text(board.clock, back)}"</span>
  } else if row.engineer.standing is :invited {
    <span class="status">"Invited"</span>
  } else {
    <span class="status success">"Available"</span>
  }
}
