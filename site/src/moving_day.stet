// Keeps an edit form's day with a start that's corrected across midnight.
import editing { Draft }
import time { Date, TimeOfDay }
import ../../share/dates { days_after }
import ./times { day_text }

const longest_correction = 6h

// The form can't know which day is meant, so only a start that's near the saved one changes it.
fn day_for(start: TimeOfDay, saved_day: Date, saved_start: TimeOfDay) -> Date {
  later_by = saved_day.at(start) - saved_day.at(saved_start)
  if later_by + 24h <= longest_correction { return days_after(saved_day, 1) }
  if 24h - later_by <= longest_correction { days_after(saved_day, -1) } else { saved_day }
}

// Sets the form's day until one is chosen by hand, and says when that has moved it.
pub view MovingDay(
  edit day: Draft<Date>,
  is_chosen: Bool,
  start: TimeOfDay?,
  saved_day: Date,
  saved_start: TimeOfDay,
) {
  live meant = day_for(start else saved_start, saved_day, saved_start)

  // This isn't a handler, since someone else's save can change either start.
  task follow_start {
    run while not is_chosen
    restart on @meant, @day.value()

    if @day.value() != @meant { @day.set(@meant) }
  }

  <div role="status">
    if not is_chosen and @meant != saved_day {
      <p class="alert warning">
        "The start has crossed midnight, so the day is now {day_text(@meant)}."
      </p>
    }
  </div>
}
