// Where a manager chooses who covers part of a shift.
import avatar { Avatar }
import calls { Seen }
import widgets/dialog
import widgets/toasts
import ../../share/spans { Minute }
import ../../share/wording { length_text }
import ../../src/calendar { ClockTime }
import ../../src/cover { PartTimes }
import ../../src/obstacles { Obstacle }
import ../../src/picker { Candidate }
import ../../src/policy { TeamClock }
import ../../src/rota { ListedShift, ShownShift }
import ./layout { Field }
import ./times { clock_time, date_of, day_text, span_text, time_text, when_text }

// The list follows the times and the logs as they change, but it's the server that decides who is
// rested.
pub view CoverDialog(clock: TeamClock, listed: ListedShift, seen: Seen<ShownShift>, on.close) {
  var from: ClockTime? = clock_time(clock, opening(listed, clock.now).0)
  var until: ClockTime? = clock_time(clock, opening(listed, clock.now).1)
  live shift = listed.shift
  live times = part_times(@from, @until)
  live offer = Server.cover.offer(@shift.id, @times)
  live shown = calls.keep_previous(@offer)
  live candidates = @shown.value?.candidates else []
  live is_anyone_free = @candidates.any(candidate => candidate.obstacle is none)

  fn assign(as_seen: Seen<ShownShift>, cover_id: Text) {
    typed = @times else return
    await Server.cover.assign(as_seen, cover_id, typed)
    toasts.show("Cover is assigned. They'll get an email.", kind: :success)
    on.close()
  }

  <dialog.Dialog aria-label="Assign cover" on.close={on.close()}>
    <hgroup>
      <h2>"Cover for {@shift.engineer.name}"</h2>
      <p>
        "{@shift.title} · {day_text(date_of(clock, @shift.span.start))} · {span_text(clock, @shift.span)}"
      </p>
    </hgroup>
    <form on.submit={await assign(seen, form)}>
      <div class="part-times">
        <Field label="From" type="time" value={edit @from} required/>
        <Field label="Until" type="time" value={edit @until} required/>
        <button type="button" on.click={@until = clock_time(clock, @shift.span.end)}>
          "To the shift's end"
        </button>
      </div>
      if @shown.value?.reading is some(:refused(why)) {
        <p class="alert warning">{why}</p>
      } else if @shown.value?.reading is some(:part(span)) {
        <p class="muted hint">
          "That's {length_text(span.length())} of cover, from {when_text(clock, span.start)}."
        </p>
        if not @is_anyone_free {
          <p class="alert warning">
            "No rested colleague is free for those times. You can try a shorter part, move the shift, or wait until someone returns."
          </p>
        }
      }
      <fieldset name="cover_id" class="candidates" aria-label="Colleagues, best rested first">
        for candidate in @candidates { <CandidateRow clock={clock} candidate={candidate}/> }
      </fieldset>
      <footer>
        <button type="button" on.click={on.close()}>"Cancel"</button>
        <button class="primary" disabled={not @is_anyone_free}>"Assign"</button>
      </footer>
    </form>
  </dialog.Dialog>
}

// The first gap or, with none, all that's left of the shift.
fn opening(listed: ListedShift, now: Minute) -> (Minute, Minute) {
  span = listed.turns.filter_map(turn => turn.gap?.span).first() else listed.shift.span
  (max(span.start, now), span.end)
}

fn part_times(from: ClockTime?, until: ClockTime?) -> PartTimes? {
  PartTimes { from: try from, until: try until }
}

view CandidateRow(clock: TeamClock, candidate: Candidate) {
  <label>
    <input
      type="radio"
      name="cover_id"
      value={candidate.id}
      aria-label={candidate.name}
      disabled={candidate.obstacle is not none}
      required
    />
    <Avatar name={candidate.name}/>
    <span class="who">
      <b>{candidate.name}</b>
      <small>{remarks(clock, candidate).join(" · ")}</small>
    </span>
  </label>
}

fn remarks(clock: TeamClock, candidate: Candidate) -> List<Text> {
  Candidate { obstacle, minutes_up, night_shifts, is_on_incident, recent_covers, .. } = candidate
  var found = List<Text>()
  if obstacle is some(reason) {
    found.push(obstacle_text(clock, reason))
  } else if is_on_incident {
    found.push("On an incident now")
  } else if minutes_up == 0 {
    found.push("Undisturbed night")
  } else if night_shifts.is_empty() {
    found.push("Rested, but up for {length_text(minutes_up)}")
  }

  if not night_shifts.is_empty() {
    times = night_shifts.map(it => "{time_text(clock, it.start)} to {time_text(clock, it.end)}")
    found.push("On shift from {times.join(" and ")}")
    found.push("up for {length_text(minutes_up)}")
  }

  if obstacle is none and recent_covers > 0 {
    found.push(recent_covers.with_noun("recent cover", "recent covers"))
  }

  found
}

fn obstacle_text(clock: TeamClock, obstacle: Obstacle) -> Text {
  match obstacle {
    :resting(back) => "Resting until {when_text(clock, back)}"
    :unended_interruption => "Has an interruption that was never ended, so their rest isn't known"
    :booked(title) => "Booked for {title}"
    :free_until(booking) => "Free until {when_text(clock, booking.start)}"
    :invited => "Hasn't accepted their invitation"
    :own_shift | :left => "Can't cover this shift"
  }
}
