// One shift, with what a manager can do to it.
import calls
import icons { Icon }
import widgets/dialog
import widgets/menus
import ../../src/cover
import ../../src/policy { TeamClock }
import ../../src/rota { Gap, ListedShift, ShownPart, ShownShift }
import ../../src/team { Engineer }
import ./cover_dialog { CoverDialog }
import ./shift_forms { EditShiftDialog }
import ./times { date_of, day_text, span_text, when_text }
import ../../src/shifts

pub fn needs_cover(listed: ListedShift) -> Bool { listed.status is :needs_cover }

fn reason_text(clock: TeamClock, gap: Gap) -> Text {
  match gap.reason {
    :resting(back) => "{gap.worker.name} is resting until {when_text(clock, back)}"
    :left => "{gap.worker.name} is no longer on the rota"
  }
}

fn part_text(clock: TeamClock, part: ShownPart) -> Text {
  "{part.worker.name} {if part.span.end <= clock.now { "covered" } else { "covering" }}"
}

type Run = stint(ShownPart) | part(ShownPart) | gap(Gap)

// A shift's stints, parts and gaps, earliest first. A part comes before a gap that starts with it.
fn runs(listed: ListedShift) -> List<Run> {
  all = listed.stints.map(stint => Run.stint(stint))
    + listed.shift.parts.map(part => Run.part(part))
    + listed.gaps.map(gap => Run.gap(gap))
  all.sorted_by(run => match run {
    :stint(part) | :part(part) => part.span.start
    :gap(gap) => gap.span.start
  })
}

// Tells a shift from all the others, for a button's label.
fn shift_label(clock: TeamClock, shift: ShownShift) -> Text {
  "{shift.engineer.name}'s {shift.title} on {day_text(date_of(clock, shift.span.start))}"
}

pub view ShiftCard(
  clock: TeamClock,
  listed: ListedShift,
  engineers: [Engineer],
  may_manage: Bool,
  shows_day: Bool = false,
) {
  live shift = listed.shift
  live sole_cover = @shift.parts.first_where(part => part.span == @shift.span)

  <li
    class="shift"
    class.needs-cover={needs_cover(listed)}
    class.over={listed.status is :over}
    tabindex="-1"
  >
    <b>{@shift.title}</b>
    <small>
      if shows_day { "{day_text(listed.details.date)} · " }
      {span_text(clock, @shift.span)}
    </small>
    if @sole_cover is some(only) {
      <p>{only.worker.name} <small>"covering for {@shift.engineer.name}"</small></p>
    } else {
      <p>{@shift.engineer.name}</p>
    }
    for i, run in runs(listed) key i {
      match run {
        :stint(stint) => <p class="stint">
          "{stint.worker.name} had it" <small>{span_text(clock, stint.span)}</small>
        </p>
        :part(part) => if @sole_cover is none {
          <p class="part">{part_text(clock, part)} <small>{span_text(clock, part.span)}</small></p>
        }
        :gap(gap) => <p class="gap">
          <b>"Needs cover"</b>
          <small>{span_text(clock, gap.span)}</small>
          <small>{reason_text(clock, gap)}</small>
        </p>
      }
    }
    if may_manage {
      <ShiftActions clock={clock} listed={listed} engineers={engineers}/>
    }
  </li>
}

// A shift that needs cover, as a wide row that also says which day it's on.
pub view UncoveredRow(
  clock: TeamClock,
  listed: ListedShift,
  engineers: [Engineer],
  may_manage: Bool,
) {
  live shift = listed.shift

  <li class="uncovered-row" tabindex="-1">
    <Icon name={icons.triangle_alert}/>
    <div>
      <b>{@shift.title}</b>
      <small>
        "{day_text(date_of(clock, @shift.span.start))} · {span_text(clock, @shift.span)}"
      </small>
    </div>
    <div class="runs">
      for i, run in runs(listed) key i {
        match run {
          :stint(stint) => <p class="stint">
            "{stint.worker.name} had it {span_text(clock, stint.span)}"
          </p>
          :part(part) => <p class="part">
            "{part_text(clock, part)} {span_text(clock, part.span)}"
          </p>
          :gap(gap) => <p class="gap">"{span_text(clock, gap.span)} · {reason_text(clock, gap)}"</p>
        }
      }
    </div>
    if may_manage {
      <ShiftActions clock={clock} listed={listed} engineers={engineers}/>
    }
  </li>
}

view ShiftActions(clock: TeamClock, listed: ListedShift, engineers: [Engineer]) {
  live name = shift_label(clock, listed.shift)
  live decision = calls.deciding_on(listed.shift)
  var is_editing = false
  var is_assigning = false

  fn delete() {
    if await dialog.confirm("Delete {@name}?", accept: "Delete", is_destructive: true) {
      await Server.shifts.delete(@decision.seen)
    }
  }

  if needs_cover(listed) {
    <button
      class="primary assign"
      aria-label="Assign cover for {@name}"
      on.click={@is_assigning = true}
    >
      "Assign cover"
    </button>
  }
  <menus.Menu class="ghost icon small more" aria-label="Options for {@name}">
    view label() { <Icon name={icons.ellipsis}/> }
    if listed.status is not :over {
      <menus.MenuItem on.click={@is_assigning = true}>
        if listed.shift.parts.is_empty() { "Assign cover" } else { "Change cover" }
      </menus.MenuItem>
      for part in listed.shift.parts.filter(it => it.span.end > clock.now) key part.span.start {
        <menus.MenuItem on.click={await Server.cover.remove(@decision.seen, part.span.start)}>
          "Remove {part.worker.name}, {span_text(clock, part.span)}"
        </menus.MenuItem>
      }
      <menus.MenuItem on.click={@is_editing = true}>"Edit"</menus.MenuItem>
    }
    <menus.MenuItem on.click={await delete()}>"Delete"</menus.MenuItem>
  </menus.Menu>
  if @is_assigning {
    <CoverDialog
      clock={clock}
      listed={listed}
      seen={@decision.seen}
      on.close={@is_assigning = false}
    />
  }
  if @is_editing {
    <EditShiftDialog
      listed={listed}
      engineers={engineers}
      now={clock.now}
      on.close={@is_editing = false}
    />
  }
}
