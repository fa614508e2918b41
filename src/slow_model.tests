// A slow account of rest, written from NOTES.md, for other tests to compare the app with. It uses
// none of the app's arithmetic and no time zone library. Keep it that way.
import time
import ../share/spans { Minute }

// A time zone around one change of its clocks, with its minutes ahead of UTC before and after.
pub table Place    | zone: Str             | change: Str            | before: Int | after: Int {
  utc              | "UTC"                 | "2027-03-01T00:00:00Z" | 0           | 0
  kathmandu        | "Asia/Kathmandu"      | "2027-12-31T12:00:00Z" | 345         | 345
  kiritimati       | "Pacific/Kiritimati"  | "2028-02-29T00:00:00Z" | 840         | 840
  berlin_spring    | "Europe/Berlin"       | "2027-03-28T01:00:00Z" | 60          | 120
  berlin_fall      | "Europe/Berlin"       | "2027-10-31T01:00:00Z" | 120         | 60
  seattle_spring   | "America/Los_Angeles" | "2027-03-14T10:00:00Z" | -480        | -420
  nuuk_spring      | "America/Nuuk"        | "2027-03-28T01:00:00Z" | -120        | -60
  nuuk_fall        | "America/Nuuk"        | "2027-10-31T01:00:00Z" | -60         | -120
  lord_howe_spring | "Australia/Lord_Howe" | "2027-10-02T15:30:00Z" | 630         | 660
}

pub fn change_of(place: Place) -> Minute {
  (time.parse(place.change) else panic("not a time")).seconds() / 60
}

// When the clocks first show this many minutes since 1970. If they skip it, they count as
// unchanged.
fn first_shown(place: Place, shown: Int) -> Minute {
  (unchanged, changed) = (shown - place.before, shown - place.after)
  if min(unchanged, changed) < change_of(place) { unchanged } else { changed }
}

// All three are in minutes, and `night_starts` counts from midnight.
pub data Rule { night_starts: Int, night_length: Int, needed: Int }

// When each night begins, from four days before the clocks change until eight days after.
pub fn night_starts(place: Place, rule: Rule) -> List<Minute> {
  List.filled_by(13, i => {
    shown = (change_of(place) / 1440 - 4 + i) * 1440 + rule.night_starts
    min(first_shown(place, shown), first_shown(place, shown + rule.night_length) - rule.needed)
  })
}

// It has no end while it's still going.
pub data Incident { start: Minute, end: Minute? }

fn is_under_way(incident: Incident, minute: Minute, now: Minute) -> Bool {
  if incident.end is some(end) { return incident.start <= minute < end }
  minute == incident.start or incident.start < minute < min(now, incident.start + 1440)
}

// Lives through every minute from the first night on. Work is owed rest unless that night's sleep
// has been had, and the debt is paid by enough quiet minutes in a row.
pub fn slow_return_time(
  incidents: [Incident],
  nights: [Minute],
  needed: Int,
  now: Minute,
) -> Minute? {
  var back: Minute? = none
  var is_owed = false, has_slept = false, quiet_run = 0, quiet_tonight = 0
  for minute in nights[0]..=now + needed {
    if nights.has(minute) { (has_slept, quiet_tonight) = (false, 0) }
    if incidents.any(incident => is_under_way(incident, minute, now)) {
      (quiet_run, quiet_tonight) = (0, 0)
      if not has_slept { is_owed = true }
    } else {
      (quiet_run, quiet_tonight) = (quiet_run + 1, quiet_tonight + 1)
    }

    if quiet_tonight >= needed { has_slept = true }
    if is_owed and quiet_run >= needed {
      is_owed = false
      if minute >= now { back = minute + 1 }
    }
  }

  back
}
