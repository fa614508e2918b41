// Mails a colleague whenever their cover changes.
import error
import json { Json }
import smtp
import server/backend { Tx }
import server/jobs
import server/mail
import ../share/spans { Minute, Span, minute_of }
import ./account
import ./calendar { Calendar }
import ./mail_settings { Mailer }
import ./runs { Run }
import ./state { database, Shift, State }
import ./workers

// A mail that's waiting to be sent. It describes the shift, since that may have been deleted by
// then. `was` is none in a notice that an earlier release queued.
data Notice { reader_id: Text, shift_id: Text, description: Text, was: EarlierShift? = none }

// Whose the shift was, and when, before the change.
data EarlierShift { engineer_id: Text, start: Minute, end: Minute }

// Notices stay queued through a deploy, so they're saved under the names that they first had. For
// the same reason, EarlierShift has a start and an end where it might have had a Span.
Notice is Json {
  is_saved = true
  reader_id as "engineer_id"
  was as "terms"
}

EarlierShift is Json { engineer_id as "owner_id" }

fn EarlierShift.span(self) -> Span { Span { start: @start, end: @end } }

// Whether these times carry on the cover that a notice is about, and so simply replace it.
fn EarlierShift.is_carried_on(self, shift: Shift, times: [Span]) -> Bool {
  @engineer_id == shift.engineer_id and times.any(time => time.overlaps(@span()))
}

data Notices {}

Notices is jobs.Queue {
  name = "cover_notices"
  Value = Notice
}

// Call this with a shift as it was, and the parts that it's left with.
pub fn tell_cover(db: State, edit tx: Tx, shift_id: Str, shift: Shift, left: [Run]) {
  claim tx.now == old tx.now

  // Nobody is mailed whose parts are as they were.
  claim before notify(_, notice) {
    times_of(shift.parts, notice.reader_id) != times_of(left, notice.reader_id)
  }

  description = describe(db, shift, [shift.span])
  was = EarlierShift {
    engineer_id: shift.engineer_id,
    start: shift.span.start,
    end: shift.span.end,
  }

  for reader_id in Set.of((shift.parts + left).map(part => part.worker_id)) {
    if times_of(shift.parts, reader_id) == times_of(left, reader_id) { continue }
    notify(edit tx, Notice { reader_id, shift_id, description, was })
  }
}

fn notify(edit tx: Tx, notice: Notice) { Notices {}.add(edit tx, notice.reader_id, notice) }

fn times_of(parts: [Run], colleague_id: Str) -> List<Span> {
  parts.filter(part => part.worker_id == colleague_id).map(part => part.span)
}

// Sends the mail until the server stops. `account_mail.send_links` logs any wrong settings.
pub fn send_notices() {
  (mailer, site_url) = (mail_settings.mailer(), mail_settings.site_url()) catch _ { return }
  Notices {}.run_calls(database, :one_peer, job => send(mailer, site_url, job.value))
}

// Jobs run in any order, so each mail says what's true as it's sent.
fn send(mailer: Mailer, site_url: Href, notice: Notice) {
  member = database.members().get(notice.reader_id) else return
  if member.disabled { return }
  address =
    smtp.Address.parse_international(member.name) else fail jobs.give_up(error.other("bad address"))
  (subject, text) = news(database.state(), notice, minute_of(Clock.now()))
  message = smtp.Mail {
    sender: smtp.Mailbox { name: "", address: mailer.sender },
    to: [smtp.Mailbox { name: "", address }],
    subject,
    text: "{text}\n\n{site_url}\n",
  }

  with mail.Transport = mailer.relay { jobs.require_sent(mail.try_send("", message)) }
}

// A mail's subject and text. It gives all that its reader still has to work of the shift, even if
// that has been moved since, so that whichever mail comes last leaves them with the truth.
fn news(db: State, notice: Notice, now: Minute) -> (Text, Text) {
  loss = "You're no longer covering {notice.description}."
  if db.shifts.get(notice.shift_id) is some(shift) {
    times = workers.turns(shift)
      .filter(turn => turn.worker_id == notice.reader_id and turn.span.end > now)
      .map(turn => turn.span)
    if shift.engineer_id == notice.reader_id and shift.span.end > now {
      return ("A shift is now yours", handover_text(db, notice, shift, times))
    }

    if not times.is_empty() {
      cover = "You're covering {describe(db, shift, times)}."
      if notice.was.map(was => was.is_carried_on(shift, times)) else true {
        return ("You're covering a shift", cover)
      }

      return ("A shift that you cover has changed", "{loss}\n{cover}")
    }
  }

  ("You're no longer covering a shift", loss)
}

// `times` is empty if the rest of the shift was given cover before this could be sent.
fn handover_text(db: State, notice: Notice, shift: Shift, times: [Span]) -> Text {
  yours = if times.is_empty() {
    "{shift.title} is now yours, on {when(db, [shift.span])}, but colleagues cover the rest of it."
  } else {
    "{shift.title} is now yours, on {when(db, times)}."
  }

  has_moved = notice.was is some(was) and not was.span().overlaps(shift.span)
  if has_moved { "{yours}\nIt replaces your cover of {notice.description}." } else { yours }
}

fn describe(db: State, shift: Shift, times: [Span]) -> Text {
  "{shift.title} for {account.name_of(db, shift.engineer_id)} on {when(db, times)}"
}

fn when(db: State, times: [Span]) -> Text {
  calendar = Calendar(db.policy.zone)
  "{times.map(time => calendar.span_text(time)).join(" and ")} ({db.policy.zone})"
}
