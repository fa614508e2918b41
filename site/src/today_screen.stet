// The first screen: who is resting, which shifts need cover, and how the night went.
import icons { Icon }
import time { Date }
import ../../share/dates { days_after }
import ../../share/wording { length_text }
import ../../src/account
import ../../src/board { Board }
import ../../src/pager
import ../../src/rota { ListedShift }
import ./layout { Shell }
import ./own_status { StatusCard }
import ./shift_card { ShiftCard, UncoveredRow, needs_cover }
import ./team_night { TeamNight }
import ./times { day_text, night_text, span_text }

view TodayScreen(morning: Date? = none) at "/" in Shell {
  live me = await Server.account.me()
  live shown = await Server.board.show(morning)
  live status = await Server.pager.status()
  live is_latest = @shown.day.morning == @shown.clock.latest_morning

  <title>"Today"</title>
  if not @me.is_manager {
    <StatusCard clock={@shown.clock} status={@status} own_id={@me.id}/>
  }
  <Heading board={@shown} is_latest={@is_latest}/>
  if @me.is_manager and @is_latest and not @shown.rows.is_empty() { <Totals board={@shown}/> }
  if not @shown.uncovered.is_empty() { <Uncovered board={@shown} may_manage={@me.is_manager}/> }
  if @shown.rows.is_empty() {
    <FirstSteps/>
  } else {
    <TeamNight board={@shown} own_id={@me.id}/>
    <DayShifts board={@shown} may_manage={@me.is_manager}/>
  }
}

view Heading(board: Board, is_latest: Bool) {
  live morning = board.day.morning

  <header>
    <hgroup>
      <h1>{night_text(board.clock, @morning, board.day.night)}</h1>
      <p>
        "{span_text(board.clock, board.day.night)}, {board.clock.zone} · Everyone needs {length_text(board.rest_minutes)} of unbroken rest"
      </p>
    </hgroup>
    <nav class="row stepper" aria-label="Nights">
      <a class="button" href="/?morning={days_after(@morning, -1)}" aria-label="Previous night">
        <Icon name={icons.chevron_left}/><span class="wide-only">"Previous night"</span>
      </a>
      if not is_latest {
        <a class="button" href="/">"Latest"</a>
        <a class="button icon" href="/?morning={days_after(@morning, 1)}" aria-label="Next night">
          <Icon name={icons.chevron_right}/>
        </a>
      }
    </nav>
  </header>
}

view Totals(board: Board) {
  live summaries = board.rows.filter_map(row => row.summary)

  <dl class="stats">
    <div>
      <dt>"Shifts to cover"</dt>
      <dd class.danger={not board.uncovered.is_empty()}>"{board.uncovered.size}"</dd>
    </div>
    <div>
      <dt>"Resting now"</dt>
      <dd>
        "{board.rows.count(row => row.engineer.resting_until is not none)} of {board.rows.size}"
      </dd>
    </div>
    <div>
      <dt>"Interruptions"</dt><dd>"{@summaries.sum(summary => summary.interruption_count)}"</dd>
    </div>
    <div>
      <dt>"Time up at night"</dt>
      <dd>{length_text(@summaries.sum(summary => summary.minutes_worked))}</dd>
    </div>
  </dl>
}

view Uncovered(board: Board, may_manage: Bool) {
  live engineers = board.rows.map(row => row.engineer)

  <div class="group">
    <h2>"Needs cover"</h2>
    <ul class="uncovered-list">
      for listed in board.uncovered key listed.shift.id {
        <UncoveredRow
          clock={board.clock}
          listed={listed}
          engineers={@engineers}
          may_manage={may_manage}
        />
      }
    </ul>
  </div>
}

// The shifts that need cover are listed above, so they're left out here.
view DayShifts(board: Board, may_manage: Bool) {
  live all_that_day = board.shifts.filter(listed => listed.details.date == board.day.morning)
  live shifts = @all_that_day.filter(listed => not needs_cover(listed))
  live title = if @shifts.size < @all_that_day.size { "Other shifts" } else { "Shifts" }
  live earlier = board.shifts.filter(listed => {
    listed.details.date < board.day.morning
      and listed.shift.span.overlaps(board.day.night)
      and not needs_cover(listed)
  })

  <div class="group day-shifts">
    <h2>"{@title} on {day_text(board.day.morning)}"</h2>
    <ShiftList board={board} shifts={@shifts} may_manage={may_manage}/>
    if @shifts.is_empty() {
      <p class="muted">
        "There are none. " <a href="/shifts?week={board.day.morning}">"See the week"</a>
      </p>
    }
  </div>
  if not @earlier.is_empty() {
    <div class="group">
      <h2>"Shifts that run into the night"</h2>
      <ShiftList board={board} shifts={@earlier} may_manage={may_manage}/>
    </div>
  }
}

view ShiftList(board: Board, shifts: [ListedShift], may_manage: Bool) {
  live engineers = board.rows.map(row => row.engineer)

  <ul class="shift-list">
    for listed in shifts key listed.shift.id {
      <ShiftCard
        clock={board.clock}
        listed={listed}
        engineers={@engineers}
        may_manage={may_manage}
        shows_day={listed.details.date != board.day.morning}
      />
    }
  </ul>
}

// Only a manager can be signed in while there are no engineers.
view FirstSteps() {
  <div class="card stack short-form">
    <h2>"Set up your team"</h2>
    <ol class="steps">
      <li>
        <strong><a href="/rest-rule">"Set the rest rule"</a></strong>
        "Choose the hours, the night and your time zone."
      </li>
      <li>
        <strong><a href="/people">"Invite your engineers"</a></strong>
        "Each of them keeps their own log."
      </li>
      <li>
        <strong><a href="/shifts">"Enter their shifts"</a></strong>
        "Any that needs cover will show up here."
      </li>
    </ol>
  </div>
}
