// Short ways to write the values that tests use. None of them needs a server.
import time { Date, TimeOfDay }
import ../share/spans { Minute, Span }
import ./calendar { Calendar }
import ./log { Details }
import ./policy { Policy, RestHours }
import ./rota { ShiftDetails }
import ./runs { Run }
import ./slow_model { Place, Rule }
import ./state { Note, ShiftTitle }

pub fn on(date: Str) -> Date { Date.parse(date) else panic("not a date") }

pub fn at(clock: Str) -> TimeOfDay { TimeOfDay.parse(clock) else panic("not a time") }

pub fn clock_text(minute: Minute) -> Text {
  shown = Calendar("UTC").time_of(minute)
  "{shown.hour.zero_pad(2)}:{shown.minute.zero_pad(2)}"
}

pub fn times_text(span: Span) -> Text { "{clock_text(span.start)}-{clock_text(span.end)}" }

pub fn paged(from: Str, to: Str, date: Str = "2027-03-01", note: Note = "") -> Details {
  Details { date: on(date), start: at(from), end: at(to), note }
}

pub fn shift_for(
  engineer_id: Str,
  start: Str,
  end: Str,
  date: Str = "2027-03-01",
  title: ShiftTitle = "Support desk",
) -> ShiftDetails {
  ShiftDetails { title, engineer_id, date: on(date), start: at(start), end: at(end) }
}

pub fn run_of(worker_id: Str, start: Minute, end: Minute) -> Run {
  Run { worker_id, span: Span { start, end } }
}

pub fn to_policy(place: Place, rule: Rule) -> Policy {
  Policy {
    rest_hours: RestHours.units(rule.needed / 6),
    night_starts: to_clock(rule.night_starts),
    night_ends: to_clock(rule.night_starts + rule.night_length),
    zone: place.zone,
  }
}

fn to_clock(minutes: Int) -> TimeOfDay {
  at("{(minutes / 60 % 24).zero_pad(2)}:{(minutes % 60).zero_pad(2)}")
}
