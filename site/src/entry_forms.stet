// The dialogs that add an interruption to the log, and correct one.
import editing { Draft }
import widgets/dialog
import widgets/toasts
import ../../src/log { Details, Entry }
import ../../src/policy { TeamClock }
import ./layout { Field }
import ./moving_day { MovingDay }
import ./times { likely_date }

pub view NewEntryDialog(clock: TeamClock, on.close) {
  var draft = Draft<Details>.blank().preset((edit new) => new.date.set(clock.today))
  var has_chosen_date = false

  fn guess_date() {
    start = @draft.start.value() else return
    if not @has_chosen_date { @draft.date.set(likely_date(clock, start)) }
  }

  <dialog.Dialog aria-label="Log an interruption" on.close={on.close()}>
    <h2>"Log an interruption"</h2>
    <form
      edits={edit @draft}
      key={1}
      on.submit={
        await Server.log.add(form)
        form.reset()
        toasts.show("It's in your log.", kind: :success)
        on.close()
      }
    >
      <EntryFields
        entry={edit @draft}
        zone={clock.zone}
        on.start_typed={guess_date()}
        on.date_typed={@has_chosen_date = true}
      />
      <footer>
        <button type="button" on.click={on.close()}>"Cancel"</button>
        <button class="primary">"Log it"</button>
      </footer>
    </form>
  </dialog.Dialog>
}

pub view EditEntryDialog(clock: TeamClock, entry: Entry, on.close) {
  var draft = Draft.of(entry.details)
  var has_chosen_date = false

  <dialog.Dialog aria-label="Edit this interruption" on.close={on.close()}>
    <h2>"Edit this interruption"</h2>
    <form
      edits={edit @draft}
      key={entry.id}
      on.submit={
        await Server.log.update(entry.id, form)
        on.close()
      }
    >
      <EntryFields entry={edit @draft} zone={clock.zone} on.date_typed={@has_chosen_date = true}>
        <MovingDay
          day={edit @draft.date}
          is_chosen={@has_chosen_date}
          start={@draft.start.value()}
          saved_day={entry.details.date}
          saved_start={entry.details.start}
        />
      </EntryFields>
      <footer>
        <button type="button" on.click={on.close()}>"Cancel"</button>
        <button class="primary">"Save"</button>
      </footer>
    </form>
  </dialog.Dialog>
}

// `children` go under the day.
view EntryFields(
  edit entry: Draft<Details>,
  zone: Str,
  children: view(),
  on.start_typed,
  on.date_typed,
) {
  <div class="field-row">
    <Field
      label="Start"
      type="time"
      value={edit @entry.start}
      on.change={on.start_typed()}
      required
      autofocus
    />
    <Field label="End" type="time" value={edit @entry.end}/>
  </div>
  <p class="muted hint">
    "Times are in {zone}. Leave the end blank if you're still on it. If it lasted a day or more, log it in parts."
  </p>
  <Field
    label="Day it started"
    type="date"
    value={edit @entry.date}
    on.input={on.date_typed()}
    required
  />
  children()
  <Field label="What happened (optional)" value={edit @entry.note} autocomplete="off"/>
}
