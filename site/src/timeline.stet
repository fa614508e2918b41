// Draws a night and the day after it, from left to right.
import ../../share/spans { Minute, Span }
import ../../share/wording { length_text }
import ../../src/policy { Day, TeamClock }
import ../../src/rota { ListedShift, ShownTurn }
import ../../src/summary { Summary }
import ./times { clock_time, span_text, time_text, when_text }

// The track, on which `children` are the marks. A private night is hatched, so that it isn't taken
// for a quiet one.
pub view Timeline(clock: TeamClock, day: Day, is_private: Bool = false, children: view()) {
  <div class="timeline">
    <Bar
      day={day}
      span={day.night}
      class={if is_private { "private" } else { "night" }}
      aria-hidden="true"
    ></Bar>

    // The line passes behind the marks, so that it never strikes through a label.
    if day.whole.has(clock.now) {
      <span class="now" style.left="{percent(day, clock.now)}%"></span>
    }
    children()
  </div>
}

pub view NightMarks(clock: TeamClock, day: Day, summary: Summary) {
  if summary.rest is some(rest) { <RestMark clock={clock} day={day} rest={rest}/> }
  if summary.longest_quiet is some(quiet) {
    label = "Longest quiet {span_text(clock, quiet)}, {length_text(quiet.length())}"
    <Mark day={day} span={quiet} kind="quiet" label={label}></Mark>
  }
  for i, piece in summary.work key i {
    <Mark day={day} span={piece} kind="work" label="Interrupted {span_text(clock, piece)}"></Mark>
  }
}

pub view RestMark(clock: TeamClock, day: Day, rest: Span) {
  live until = when_text(clock, rest.end)

  <Mark day={day} span={rest} kind="rest" label="Protected rest until {@until}">
    "Rest until {@until}"
  </Mark>
}

// The turns that this engineer works, and those that others work of the shifts that are theirs.
pub view ShiftLane(clock: TeamClock, day: Day, shifts: [ListedShift], engineer_id: Str) {
  <div class="shift-lane">
    for listed in shifts key listed.shift.id {
      for turn in listed.turns key turn.span.start {
        if turn.worker.id == engineer_id {
          <TurnMarks clock={clock} day={day} title={listed.shift.title} turn={turn}/>
        } else if listed.shift.engineer.id == engineer_id {
          <OthersTurnMark clock={clock} day={day} title={listed.shift.title} turn={turn}/>
        }
      }
    }
  </div>
}

// A turn is staffed before its gap and after it, or all through if it has none.
view TurnMarks(clock: TeamClock, day: Day, title: Str, turn: ShownTurn) {
  if turn.gap?.span is some(gap) {
    <StaffedMark clock={clock} day={day} title={title} start={turn.span.start} end={gap.start}/>
    <Mark day={day} span={gap} kind="uncovered" label="{title} {span_text(clock, gap)} needs cover">
      {title}
    </Mark>
    <StaffedMark clock={clock} day={day} title={title} start={gap.end} end={turn.span.end}/>
  } else {
    <StaffedMark clock={clock} day={day} title={title} start={turn.span.start} end={turn.span.end}/>
  }
}

view StaffedMark(clock: TeamClock, day: Day, title: Str, start: Minute, end: Minute) {
  if start < end {
    span = Span { start, end }
    <Mark day={day} span={span} kind="staffed" label="{title} {span_text(clock, span)}">
      {title}
    </Mark>
  }
}

view OthersTurnMark(clock: TeamClock, day: Day, title: Str, turn: ShownTurn) {
  live label = "{title} {span_text(clock, turn.span)}"
  live name = turn.worker.name

  if turn.kind is :stint {
    <Mark day={day} span={turn.span} kind="handed-over" label="{@label} was {@name}'s">
      "{@name}'s"
    </Mark>
  } else {
    <Mark day={day} span={turn.span} kind="handed-over" label="{@label} is covered by {@name}">
      "Covered"
    </Mark>
  }
}

view Mark(day: Day, span: Span, kind: Literal, label: Str, children: view()) {
  <Bar day={day} span={span} class={kind} role="img" aria-label={label} data-tip={label}>
    <span>children()</span>
  </Bar>
}

view Bar(day: Day, span: Span, children: view(), ...div) {
  live left = percent(day, span.start)

  if span.overlaps(day.whole) {
    <div class="bar" style.left="{@left}%" style.width="{percent(day, span.end) - @left}%" ...>
      children()
    </div>
  }
}

// How far across the drawing a minute is.
fn percent(day: Day, minute: Minute) -> F64 {
  F64(minute.clamp(day.whole.start, day.whole.end) - day.whole.start) * 100.0
    / F64(day.whole.length())
}

pub view Axis(clock: TeamClock, day: Day) {
  <div class="axis" aria-hidden="true">
    for minute in ticks(clock, day.whole) {
      <span style.left="{percent(day, minute)}%">{time_text(clock, minute)}</span>
    }
  </div>
}

// Every third hour on the team's clocks, apart from any that's too near an edge for its label.
fn ticks(clock: TeamClock, whole: Span) -> List<Minute> {
  var found = List<Minute>()
  first_quarter_hour = (whole.start + 45).ceil_div(15) * 15
  for minute in first_quarter_hour..whole.end - 45 by 15 {
    shown = clock_time(clock, minute)
    if shown.minute == 0 and shown.hour % 3 == 0 { found.push(minute) }
  }

  found
}

pub view Legend(has_shifts: Bool = false, has_private: Bool = false) {
  <ul class="legend" aria-hidden="true">
    <li><i class="night"></i>"Night"</li>
    <li><i class="work"></i>"Interrupted"</li>
    <li><i class="quiet"></i>"Longest quiet"</li>
    <li><i class="rest"></i>"Protected rest"</li>
    if has_shifts {
      <li><i class="staffed"></i>"Shift"</li>
      <li><i class="handed-over"></i>"Covered or handed over"</li>
      <li><i class="uncovered"></i>"Needs cover"</li>
    }
    if has_private {
      <li><i class="private"></i>"A teammate's night, which is private"</li>
    }
    <li><i class="now-key"></i>"Now"</li>
  </ul>
}
