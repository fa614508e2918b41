// Draws a night and the day after it, from left to right.
import ../../share/spans { Minute, Span }
import ../../share/wording { length_text }
import ../../src/policy { Day, TeamClock }
import ../../src/summary { Summary }
import ./times { clock_time, span_text, time_text, when_text }

pub view Timeline(clock: TeamClock, day: Day, summary: Summary) {
  <div class="timeline">
    <Bar day={day} span={day.night} class="night" aria-hidden="true"></Bar>
    if summary.rest is some(rest) {
      <Mark day={day} span={rest} kind="rest" label="Protected rest {span_text(clock, rest)}">
        "Rest until {when_text(clock, rest.end)}"
      </Mark>
    }
    if summary.longest_quiet is some(quiet) {
      <Mark
        day={day}
        span={quiet}
        kind="quiet"
        label="Longest quiet {span_text(clock, quiet)}, {length_text(quiet.length())}"
      ></Mark>
    }
    for i, piece in summary.work key i {
      <Mark day={day} span={piece} kind="work" label="Interrupted {span_text(clock, piece)}"></Mark>
    }
    if day.whole.has(clock.now) {
      <span class="now" style.left="{percent(day, clock.now)}%"></span>
    }
  </div>
}

view Mark(day: Day, span: Span, kind: Literal, label: Str, children: view()) {
  <Bar day={day} span={span} class={kind} role="img" aria-label={label} data-tip={label}>
    <span>children()</span>
  </Bar>
}

view Bar(day: Day, span: Span, children: view(), ...div) {
  live left = percent(day, span.start)

  if span.overlaps(day.whole) {
    <div class="bar" style.left="{@left}%" style.width="{percent(day, span.end) - @left}%" ...>
      children()
    </div>
  }
}

// How far across the drawing a minute is.
fn percent(day: Day, minute: Minute) -> F64 {
  F64(minute.clamp(day.whole.start, day.whole.end) - day.whole.start) * 100.0
    / F64(day.whole.length())
}

pub view Axis(clock: TeamClock, day: Day) {
  <div class="axis" aria-hidden="true">
    for minute in ticks(clock, day.whole) {
      <span style.left="{percent(day, minute)}%">{time_text(clock, minute)}</span>
    }
  </div>
}

// Every third hour on the team's clocks, apart from any that's too near an edge for its label.
fn ticks(clock: TeamClock, whole: Span) -> List<Minute> {
  var found = List<Minute>()
  first_quarter_hour = (whole.start + 45).ceil_div(15) * 15
  for minute in first_quarter_hour..whole.end - 45 by 15 {
    shown = clock_time(clock, minute)
    if shown.minute == 0 and shown.hour % 3 == 0 { found.push(minute) }
  }

  found
}

pub view Legend() {
  <ul class="legend" aria-hidden="true">
    <li><i class="night"></i>"Night"</li>
    <li><i class="work"></i>"Interrupted"</li>
    <li><i class="quiet"></i>"Longest quiet"</li>
    <li><i class="rest"></i>"Protected rest"</li>
  </ul>
}
