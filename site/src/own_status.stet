// What an engineer needs at three in the morning: whether they may sleep in, and one big button.
import icons { Icon }
import ../../share/spans { minutes_in_day }
import ../../share/wording { length_text }
import ../../src/log { Entry }
import ../../src/pager { NextShift, OwnStatus }
import ../../src/policy { TeamClock }
import ../../src/rota { ShownShift }
import ./entry_forms { EditEntryDialog, NewEntryDialog }
import ./names { names_of }
import ./times { when_text }

pub view StatusCard(clock: TeamClock, status: OwnStatus, own_id: Str) {
  <div class="own-status" role="group" aria-label="Your status">
    if status.ongoing is some(entry) {
      <OnIncident clock={clock} entry={entry} is_owed_rest={status.resting_until is not none}/>
    } else {
      <OffIncident clock={clock} status={status}/>
    }
    if status.next_shift is some(next) {
      <p class="next-shift">
        <b>"Next shift: {next.listed.shift.title}, {when_text(clock, next.span.start)}."</b>
        {shift_remark(clock, next, own_id)}
      </p>
    }
    if status.covered_shift is some(shift) {
      <p class="next-shift">
        "{shift.title}, {when_text(clock, shift.span.start)}."
        {cover_remark(clock, shift, "it")}
      </p>
    }
  </div>
}

fn shift_remark(clock: TeamClock, next: NextShift, own_id: Str) -> Text {
  shift = next.listed.shift
  if next.listed.turns.any(turn => turn.worker.id == own_id and turn.gap is not none) {
    " Your manager can see that it needs cover."
  } else if shift.engineer.id == own_id {
    cover_remark(clock, shift, "part of it")
  } else if next.span.end < shift.span.end {
    " You're covering for {shift.engineer.name} until {when_text(clock, next.span.end)}."
  } else {
    " You're covering for {shift.engineer.name}."
  }
}

fn cover_remark(clock: TeamClock, shift: ShownShift, how_much: Str) -> Text {
  names = names_of(shift.parts.filter(part => part.span.end > clock.now))
  if names.is_empty() { return "" }
  " {names.join(" and ")} {if names.size == 1 { "is" } else { "are" }} covering {how_much} for you."
}

view OnIncident(clock: TeamClock, entry: Entry, is_owed_rest: Bool) {
  var is_editing = false

  <Icon name={icons.siren} class="symbol paged"/>
  <div class="words" role="status">
    <h2>"Up since {when_text(clock, entry.start)}"</h2>
    <p>
      if clock.now - entry.start > minutes_in_day {
        "Only its first 24 hours count. Enter when it ended, or log it in parts if it went on that long."
      } else if is_owed_rest {
        "Your protected rest begins when you're done."
      } else {
        "You've had your rest. You'll be owed more if this runs into the next night."
      }
    </p>
  </div>
  <div class="actions">
    <button class="big" on.click={await Server.pager.finish(entry.id)}>
      <Icon name={icons.check}/>"I'm done"
    </button>
    <button class="quiet" on.click={@is_editing = true}>"It ended earlier"</button>
  </div>
  if @is_editing {
    <EditEntryDialog clock={clock} entry={entry} on.close={@is_editing = false}/>
  }
}

view OffIncident(clock: TeamClock, status: OwnStatus) {
  var is_adding = false

  <Icon
    name={if status.resting_until is none { icons.sun } else { icons.moon_star }}
    class="symbol"
  />
  <div class="words" role="status">
    if status.resting_until is some(back) {
      <h2>"Rest until {when_text(clock, back)}"</h2>
      <p>
        "That's another {length_text(back - clock.now)}. Any work before then starts your rest over."
      </p>
    } else {
      <h2>"You're clear to work"</h2>
      <p>"You aren't owed any rest. If you were paged overnight, log it."</p>
    }
  </div>
  <div class="actions">
    <button class="big" on.click={await Server.pager.begin()}>
      <Icon name={icons.bell_ring}/>"I've been paged"
    </button>
    <button class="quiet" on.click={@is_adding = true}>"Log an earlier interruption"</button>
  </div>
  if @is_adding {
    <NewEntryDialog clock={clock} on.close={@is_adding = false}/>
  }
}
