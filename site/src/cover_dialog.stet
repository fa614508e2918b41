// Where a manager chooses who covers a shift.
import avatar { Avatar }
import calls { Seen }
import widgets/dialog
import widgets/toasts
import ../../share/wording { length_text }
import ../../src/cover { Candidate, Obstacle }
import ../../src/policy { TeamClock }
import ../../src/rota { ShownShift }
import ./times { date_of, day_text, span_text, time_text, when_text }

// The list follows the logs as they change, but it's the server that decides who is rested.
pub view CoverDialog(clock: TeamClock, shift: ShownShift, seen: Seen<ShownShift>, on.close) {
  live candidates = Server.cover.candidates(shift.id)
  live is_anyone_free = (@candidates else []).any(candidate => candidate.obstacle is none)

  <dialog.Dialog aria-label="Assign cover" on.close={on.close()}>
    <hgroup>
      <h2>"Cover for {shift.engineer.name}"</h2>
      <p>
        "{shift.title} · {day_text(date_of(clock, shift.span.start))} · {span_text(clock, shift.span)}"
      </p>
    </hgroup>
    <form
      on.submit={
        await Server.cover.assign(seen, form)
        toasts.show("Cover is assigned. They'll get an email.", kind: :success)
        on.close()
      }
    >
      if @candidates is not none and not @is_anyone_free {
        <p class="alert warning">
          "No rested colleague is free for this shift. You can move the shift, or wait until someone returns."
        </p>
      }
      <fieldset name="cover_id" class="candidates" aria-label="Colleagues, best rested first">
        for candidate in @candidates else [] { <CandidateRow clock={clock} candidate={candidate}/> }
      </fieldset>
      <footer>
        <button type="button" on.click={on.close()}>"Cancel"</button>
        <button class="primary" disabled={not @is_anyone_free}>"Assign"</button>
      </footer>
    </form>
  </dialog.Dialog>
}

view CandidateRow(clock: TeamClock, candidate: Candidate) {
  <label>
    <input
      type="radio"
      name="cover_id"
      value={candidate.id}
      aria-label={candidate.name}
      disabled={candidate.obstacle is not none}
      required
    />
    <Avatar name={candidate.name}/>
    <span class="who">
      <b>{candidate.name}</b>
      <small>{remarks(clock, candidate).join(" · ")}</small>
    </span>
  </label>
}

fn remarks(clock: TeamClock, candidate: Candidate) -> List<Text> {
  Candidate { obstacle, minutes_up, night_shifts, is_on_incident, recent_covers, .. } = candidate
  var found = List<Text>()
  if obstacle is some(reason) {
    found.push(obstacle_text(clock, reason))
  } else if is_on_incident {
    found.push("On an incident now")
  } else if minutes_up == 0 {
    found.push("Undisturbed night")
  } else if night_shifts.is_empty() {
    found.push("Rested, but up for {length_text(minutes_up)}")
  }

  if not night_shifts.is_empty() {
    times = night_shifts.map(it => "{time_text(clock, it.start)} to {time_text(clock, it.end)}")
    found.push("On shift from {times.join(" and ")}")
    found.push("up for {length_text(minutes_up)}")
  }

  if obstacle is none and recent_covers > 0 {
    found.push(recent_covers.with_noun("recent cover", "recent covers"))
  }

  found
}

fn obstacle_text(clock: TeamClock, obstacle: Obstacle) -> Text {
  match obstacle {
    :resting(back) => "Resting until {when_text(clock, back)}"
    :unended_interruption => "Has an interruption that was never ended, so their rest isn't known"
    :booked(title) => "Booked for {title}"
    :invited => "Hasn't accepted their invitation"
    :own_shift | :left => "Can't cover this shift"
  }
}
