// Where a manager sets the hours of rest, and when the night is.
import editing { Draft }
import locale
import widgets/combobox
import widgets/dialog
import widgets/toasts
import ../../src/rest_rule { MovedShifts }
import ../../src/rota { ShiftDetails }
import ./layout { Field, Shell }

view RestRuleScreen() at "/rest-rule" in Shell {
  live policy = await Server.rest_rule.current()
  var draft = Draft.of(@policy)

  <title>"Rest rule"</title>
  <header>
    <hgroup>
      <h1>"Rest rule"</h1>
      <p>"The unbroken rest that everyone must get, and the night that they get it in."</p>
    </hgroup>
  </header>
  <div class="columns">
    <form
      class="card"
      edits={edit @draft}
      key={1}
      on.submit={
        moved = await Server.rest_rule.to_confirm(form)
        if moved is some(shifts) and not await agrees_to(shifts) { return }
        await Server.rest_rule.update(form, confirmed: moved)
        toasts.show("The rest rule is saved.", kind: :success)
      }
    >
      <Field
        label="Hours of unbroken rest"
        inputmode="decimal"
        value={edit @draft.rest_hours}
        required
      />
      <div class="field-row">
        <Field label="Night starts" type="time" value={edit @draft.night_starts} required/>
        <Field label="Night ends" type="time" value={edit @draft.night_ends} required/>
      </div>
      <ZoneField zone={edit @draft.zone}/>
      <p class="muted">
        "A change applies at once, but is refused if it would cut short a rest that's under way. So an increase may have to wait to be undone."
      </p>
      <footer><button class="primary">"Save the rule"</button></footer>
    </form>
    <HowItWorks/>
  </div>
}

fn agrees_to(moved: MovedShifts) -> Bool {
  await dialog.confirm(
    "This changes the times of {moved.count.with_noun("shift", "shifts")}",
    detail: "Shifts keep their instants, so they read differently in the new zone. {example_text(moved)}",
    accept: "Change the time zone",
  )
}

fn example_text(moved: MovedShifts) -> Text {
  MovedShifts { was, becomes, .. } = moved
  (old_start, new_start) = (locale.time(was.start), start_text(becomes))
  if was.date != becomes.date {
    "The earliest goes from {start_text(was)} to {new_start}."
  } else if was.start != becomes.start {
    "The earliest goes from {old_start} to {new_start}."
  } else {
    (old_end, new_end) = (locale.time(was.end), locale.time(becomes.end))
    "The earliest still starts at {new_start}, but its end goes from {old_end} to {new_end}."
  }
}

fn start_text(shift: ShiftDetails) -> Text {
  (weekday, day) =
    (locale.weekday_name(shift.date.weekday()), locale.date(shift.date, :month_and_day))
  "{locale.time(shift.start)} on {weekday}, {day}"
}

view ZoneField(edit zone: Draft<Text>) {
  live typed = Text(@zone.text())
  live matches = Server.rest_rule.zones_matching(@typed)
  var device_zone = locale.zone_name()

  <div>
    <label>
      "Time zone"
      <combobox.Combobox
        text={@typed}
        options={@matches else []}
        form-part={edit @zone}
        on.input={@zone.set(value)}
        on.pick={@zone.set(value)}
      >
        view row(name) { {name} }
      </combobox.Combobox>
    </label>
    if @device_zone is some(here) and here != @typed {
      <button type="button" class="link" on.click={@zone.set(here)}>
        "Use {here}, as this device does"
      </button>
    }
  </div>
}

view HowItWorks() {
  <section class="stack">
    <h2>"How rest is worked out"</h2>
    <ol class="steps">
      <li>
        <strong>"The longest quiet stretch counts."</strong>
        "Three short pages can leave less sleep than one long incident. A minute that incidents share is counted once."
      </li>
      <li>
        <strong>"A broken night earns protected rest."</strong>
        "It begins when the last interruption ends, and lasts the full hours."
      </li>
      <li>
        <strong>"More work starts it over."</strong>
        "Even a minute's work during protected rest moves the return time."
      </li>
      <li>
        <strong>"Resting people aren't cover."</strong>
        "Their shifts are flagged, and only a rested colleague can be given them."
      </li>
    </ol>
  </section>
}
