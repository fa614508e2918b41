// One shift, with what a manager can do to it.
import calls
import icons { Icon }
import widgets/dialog
import widgets/menus
import ../../src/cover
import ../../src/policy { TeamClock }
import ../../src/rota { Gap, ListedShift, Named, ShownShift, ShownTurn }
import ../../src/team { Engineer }
import ./cover_dialog { CoverDialog }
import ./shift_forms { EditShiftDialog }
import ./times { date_of, day_text, span_text, when_text }
import ../../src/shifts

pub fn needs_cover(listed: ListedShift) -> Bool { listed.status is :needs_cover }

// Says who works a turn in the engineer's place. Their own turns go without saying.
fn turn_text(clock: TeamClock, turn: ShownTurn) -> Text? {
  match turn.kind {
    :own => none
    :stint => "{turn.worker.name} had it"
    :part if turn.span.end <= clock.now => "{turn.worker.name} covered"
    :part => "{turn.worker.name} covering"
  }
}

fn reason_text(clock: TeamClock, worker: Named, gap: Gap) -> Text {
  match gap.reason {
    :resting(back) => "{worker.name} is resting until {when_text(clock, back)}"
    :left => "{worker.name} is no longer on the rota"
  }
}

// Tells a shift from all the others, for a button's label.
fn shift_label(clock: TeamClock, shift: ShownShift) -> Text {
  "{shift.engineer.name}'s {shift.title} on {day_text(date_of(clock, shift.span.start))}"
}

pub view ShiftCard(
  clock: TeamClock,
  listed: ListedShift,
  engineers: [Engineer],
  may_manage: Bool,
  shows_day: Bool = false,
) {
  live shift = listed.shift
  live sole_cover = @shift.parts.first_where(part => part.span == @shift.span)

  <li
    class="shift"
    class.needs-cover={needs_cover(listed)}
    class.over={listed.status is :over}
    tabindex="-1"
  >
    <b>{@shift.title}</b>
    <small>
      if shows_day { "{day_text(listed.details.date)} · " }
      {span_text(clock, @shift.span)}
    </small>
    if @sole_cover is some(only) {
      <p>{only.worker.name} <small>"covering for {@shift.engineer.name}"</small></p>
    } else {
      <p>{@shift.engineer.name}</p>
    }
    for turn in listed.turns key turn.span.start {
      if @sole_cover is none and turn_text(clock, turn) is some(text) {
        <p class={turn.kind.name}>{text} <small>{span_text(clock, turn.span)}</small></p>
      }
      if turn.gap is some(gap) {
        <p class="gap">
          <b>"Needs cover"</b>
          <small>{span_text(clock, gap.span)}</small>
          <small>{reason_text(clock, turn.worker, gap)}</small>
        </p>
      }
    }
    if may_manage {
      <ShiftActions clock={clock} listed={listed} engineers={engineers}/>
    }
  </li>
}

// A shift that needs cover, as a wide row that also says which day it's on.
pub view UncoveredRow(
  clock: TeamClock,
  listed: ListedShift,
  engineers: [Engineer],
  may_manage: Bool,
) {
  live shift = listed.shift

  <li class="uncovered-row" tabindex="-1">
    <Icon name={icons.triangle_alert}/>
    <div>
      <b>{@shift.title}</b>
      <small>
        "{day_text(date_of(clock, @shift.span.start))} · {span_text(clock, @shift.span)}"
      </small>
    </div>
    <div class="runs">
      for turn in listed.turns key turn.span.start {
        if turn_text(clock, turn) is some(text) {
          <p class={turn.kind.name}>"{text} {span_text(clock, turn.span)}"</p>
        }
        if turn.gap is some(gap) {
          <p class="gap">"{span_text(clock, gap.span)} · {reason_text(clock, turn.worker, gap)}"</p>
        }
      }
    </div>
    if may_manage {
      <ShiftActions clock={clock} listed={listed} engineers={engineers}/>
    }
  </li>
}

view ShiftActions(clock: TeamClock, listed: ListedShift, engineers: [Engineer]) {
  live name = shift_label(clock, listed.shift)
  live decision = calls.deciding_on(listed.shift)
  var is_editing = false
  var is_assigning = false

  fn delete() {
    if await dialog.confirm("Delete {@name}?", accept: "Delete", is_destructive: true) {
      await Server.shifts.delete(@decision.seen)
    }
  }

  if needs_cover(listed) {
    <button
      class="primary assign"
      aria-label="Assign cover for {@name}"
      on.click={@is_assigning = true}
    >
      "Assign cover"
    </button>
  }
  <menus.Menu class="ghost icon small more" aria-label="Options for {@name}">
    view label() { <Icon name={icons.ellipsis}/> }
    if listed.status is not :over {
      <menus.MenuItem on.click={@is_assigning = true}>
        if listed.shift.parts.is_empty() { "Assign cover" } else { "Change cover" }
      </menus.MenuItem>
      for part in listed.shift.parts.filter(it => it.span.end > clock.now) key part.span.start {
        <menus.MenuItem on.click={await Server.cover.remove(@decision.seen, part.span.start)}>
          "Remove {part.worker.name}, {span_text(clock, part.span)}"
        </menus.MenuItem>
      }
      <menus.MenuItem on.click={@is_editing = true}>"Edit"</menus.MenuItem>
    }
    <menus.MenuItem on.click={await delete()}>"Delete"</menus.MenuItem>
  </menus.Menu>
  if @is_assigning {
    <CoverDialog
      clock={clock}
      listed={listed}
      seen={@decision.seen}
      on.close={@is_assigning = false}
    />
  }
  if @is_editing {
    <EditShiftDialog
      listed={listed}
      engineers={engineers}
      now={clock.now}
      on.close={@is_editing = false}
    />
  }
}
