// One engineer's log, a week of nights at a time.
import calls
import icons { Icon }
import time { Date }
import widgets/dialog
import ../../share/dates { days_after }
import ../../share/wording { length_text }
import ../../src/log { Entry, LoggedNight }
import ../../src/policy { TeamClock }
import ./entry_forms { EditEntryDialog, NewEntryDialog }
import ./layout { Shell }
import ./night_figures { Figures, VerdictBadge }
import ./timeline { Axis, Legend, NightMarks, Timeline }
import ./times { night_text, span_text, when_text }

view LogScreen(engineer_id: Text, until: Date? = none) at "/log/{engineer_id}" in Shell {
  live week = await Server.log.week(engineer_id, until)
  live title = if @week.is_own { "My log" } else { "{@week.name}'s log" }
  var is_adding = false

  <title>{@title}</title>
  <header>
    <hgroup>
      <h1>{@title}</h1>
      <p>
        if @week.is_own {
          "Only you can change it. Your managers can read it."
        } else {
          "Only {@week.name} can change it."
        }
      </p>
    </hgroup>
    if @week.is_own {
      <button class="primary" on.click={@is_adding = true}>
        <Icon name={icons.plus}/>"Log an interruption"
      </button>
    }
  </header>
  if @is_adding {
    <NewEntryDialog clock={@week.clock} on.close={@is_adding = false}/>
  }
  <Legend/>
  <div class="stack">
    for night in @week.nights key night.day.morning {
      <NightCard clock={@week.clock} night={night} may_edit={@week.is_own}/>
    }
  </div>
  <nav class="row" aria-label="Weeks">
    <a class="button" href="/log/{engineer_id}?until={days_after(@week.until, -7)}">
      <Icon name={icons.chevron_left}/>"Earlier nights"
    </a>
    if @week.until < @week.clock.latest_morning {
      <a class="button end" href="/log/{engineer_id}?until={days_after(@week.until, 7)}">
        "Later nights"<Icon name={icons.chevron_right}/>
      </a>
    }
  </nav>
}

view NightCard(clock: TeamClock, night: LoggedNight, may_edit: Bool) {
  live is_empty = night.entries.is_empty() and night.summary.work.is_empty()

  <article class="card stack night-card">
    <header class="row">
      <h2>{night_text(clock, night.day.morning, night.day.night)}</h2>
      <VerdictBadge verdict={night.summary.verdict}/>
      <Figures summary={night.summary}/>
    </header>
    if not @is_empty {
      <div>
        <Axis clock={clock} day={night.day}/>
        <Timeline clock={clock} day={night.day}>
          <NightMarks clock={clock} day={night.day} summary={night.summary}/>
        </Timeline>
      </div>
      // On a phone, the timeline has no room to say this.
      if night.summary.rest is some(rest) {
        <small class="muted narrow-only">"Protected rest {span_text(clock, rest)}"</small>
      }
      <ul class="list entries">
        for entry in night.entries {
          <EntryRow clock={clock} entry={entry} may_edit={may_edit}/>
        }
      </ul>
    }
  </article>
}

view EntryRow(clock: TeamClock, entry: Entry, may_edit: Bool) {
  var is_editing = false
  live decision = calls.deciding_on(entry)
  live times = if entry.span is some(span) {
    span_text(clock, span)
  } else {
    "Since {when_text(clock, entry.start)}"
  }

  fn delete() {
    detail = "Any rest that it earned you goes with it."
    if await dialog.confirm(
      "Delete {@times}?",
      detail: detail,
      accept: "Delete",
      is_destructive: true,
    ) {
      await Server.log.delete(@decision.seen)
    }
  }

  <li tabindex="-1">
    <div>
      <b class="number">{@times}</b>
      <small>
        if entry.span is some(span) { {length_text(span.length())} } else { "Still going" }
        if not entry.details.note.is_blank() { " · {entry.details.note}" }
      </small>
    </div>
    if may_edit {
      <button
        class="ghost icon"
        aria-label="Edit {@times}"
        data-tip="Edit"
        on.click={@is_editing = true}
      >
        <Icon name={icons.pencil}/>
      </button>
      <button
        class="ghost icon"
        aria-label="Delete {@times}"
        data-tip="Delete"
        on.click={await delete()}
      >
        <Icon name={icons.trash}/>
      </button>
    }
    if @is_editing {
      <EditEntryDialog clock={clock} entry={entry} on.close={@is_editing = false}/>
    }
  </li>
}
