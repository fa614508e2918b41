// The rota, a week at a time.
import icons { Icon }
import locale
import time { Date }
import ../../share/dates { days_after }
import ../../src/rota
import ./layout { Shell }
import ./shift_card { ShiftCard }
import ./shift_forms { NewShiftDialog }
import ./times { day_text }
import ../../src/account

view ShiftsScreen(week: Date? = none) at "/shifts" in Shell {
  live me = await Server.account.me()
  live shown = await Server.rota.week(week)
  live today = @shown.clock.today
  live may_add = @me.is_manager and not @shown.engineers.is_empty()
  var adding_on: Date? = none

  <title>"Shifts"</title>
  <header>
    <hgroup>
      <h1>"Shifts"</h1>
      <p>"Week of {locale.date(@shown.monday)} · Times are in {@shown.clock.zone}"</p>
    </hgroup>
    <nav class="row stepper" aria-label="Weeks">
      <a
        class="button icon"
        href="/shifts?week={days_after(@shown.monday, -7)}"
        aria-label="Previous week"
      >
        <Icon name={icons.chevron_left}/>
      </a>
      <a class="button" href="/shifts">"This week"</a>
      <a
        class="button icon"
        href="/shifts?week={days_after(@shown.monday, 7)}"
        aria-label="Next week"
      >
        <Icon name={icons.chevron_right}/>
      </a>
    </nav>
    if @may_add {
      <button class="primary" on.click={@adding_on = max(@shown.monday, @today)}>
        <Icon name={icons.plus}/>"Add a shift"
      </button>
    }
  </header>
  if @me.is_manager and @shown.engineers.is_empty() {
    <p class="alert">
      <span>
        "Shifts are for engineers, so " <a href="/people">"invite your team"</a> " first."
      </span>
    </p>
  }
  <div class="week">
    for day in @shown.days {
      <section aria-label={day_text(day.date)} class.today={day.date == @today}>
        <h2>{day_text(day.date)}</h2>
        <ul class="shift-list">
          for listed in day.shifts key listed.shift.id {
            <ShiftCard
              clock={@shown.clock}
              listed={listed}
              engineers={@shown.engineers}
              may_manage={@me.is_manager}
            />
          }
        </ul>
        if @may_add and day.date >= @today {
          <button
            class="ghost small"
            aria-label="Add a shift on {day_text(day.date)}"
            on.click={@adding_on = day.date}
          >
            <Icon name={icons.plus}/>"Add"
          </button>
        } else if day.shifts.is_empty() {
          <small class="muted">"No shifts"</small>
        }
      </section>
    }
  </div>
  if @adding_on is some(date) {
    <NewShiftDialog date={date} engineers={@shown.engineers} on.close={@adding_on = none}/>
  }
}
