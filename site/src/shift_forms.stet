// The dialogs in which a manager enters a shift, and changes one.
import editing { Draft }
import time { Date, TimeOfDay }
import widgets/dialog
import ../../share/spans { Minute }
import ../../src/rota { ListedShift, Named, ShiftDetails, ShownShift }
import ../../src/shifts { Repeat }
import ../../src/team { Engineer }
import ./layout { Field }
import ./moving_day { MovingDay }
import ./names { names_of }

table repeat_label(repeat: Repeat) -> Str {
  :once           => "Just this once"
  :to_friday      => "Every day up to Friday"
  :for_seven_days => "Every day for 7 days"
  :for_four_weeks => "Every week for 4 weeks"
}

pub view NewShiftDialog(date: Date, engineers: [Engineer], on.close) {
  var draft = Draft<ShiftDetails>.blank().preset((edit new) => {
    new.date.set(date)
    new.start.set(TimeOfDay { hour: 9, minute: 0, second: 0, ms: 0 })
    new.end.set(TimeOfDay { hour: 13, minute: 0, second: 0, ms: 0 })
  })

  <dialog.Dialog aria-label="Add a shift" on.close={on.close()}>
    <h2>"Add a shift"</h2>
    <form
      edits={edit @draft}
      key={date}
      on.submit={
        await Server.shifts.add(form)
        form.reset()
        on.close()
      }
    >
      <ShiftFields shift={edit @draft} engineers={engineers}/>
      <label>
        "Repeat"
        <select name="repeat">
          for repeat in Repeat.all {
            <option value={repeat.name}>{repeat_label(repeat)}</option>
          }
        </select>
      </label>
      <footer>
        <button type="button" on.click={on.close()}>"Cancel"</button>
        <button class="primary">"Add shift"</button>
      </footer>
    </form>
  </dialog.Dialog>
}

pub view EditShiftDialog(listed: ListedShift, engineers: [Engineer], now: Minute, on.close) {
  var draft = Draft.of(listed.details)
  var has_chosen_date = false

  <dialog.Dialog aria-label="Edit this shift" on.close={on.close()}>
    <h2>"Edit this shift"</h2>
    <form
      edits={edit @draft}
      key={listed.shift.id}
      on.submit={
        await Server.shifts.update(listed.shift.id, form)
        on.close()
      }
    >
      <ShiftFields
        shift={edit @draft}
        engineers={engineers}
        saved_engineer={listed.shift.engineer}
        on.date_typed={@has_chosen_date = true}
      />
      <MovingDay
        day={edit @draft.date}
        is_chosen={@has_chosen_date}
        start={@draft.start.value()}
        saved_day={listed.details.date}
        saved_start={listed.details.start}
      />
      if not listed.shift.parts.is_empty() {
        <div class="alert">{times_warning(listed.shift, now)}</div>
        <div class="alert">{engineer_warning(listed.shift, now)}</div>
      }
      <footer>
        <button type="button" on.click={on.close()}>"Cancel"</button>
        <button class="primary">"Save"</button>
      </footer>
    </form>
  </dialog.Dialog>
}

fn times_warning(shift: ShownShift, now: Minute) -> Text {
  names = names_of(shift.parts).join(" and ")
  kept = "If you change the day or the times but not the engineer, {names} will keep only the minutes that are still in the shift."
  last = shift.parts.first_where(it => it.span.end == shift.span.end and it.span.end > now)
    else return kept
  "{kept} If any of the last part is kept, it runs on to a later end, so long as {last.worker.name} is known to be rested and free."
}

fn engineer_warning(shift: ShownShift, now: Minute) -> Text {
  names = names_of(shift.parts.filter(part => part.span.end > now)).join(" and ")
  lost = "If you change the engineer, {names} will no longer cover it"
  kept = "covered minutes that are still in the shift stay with whoever covered them"
  if names.is_empty() { return "If you change the engineer, {kept}." }
  if shift.parts.any(part => part.span.start < now) { "{lost}, but {kept}." } else { "{lost}." }
}

view ShiftFields(
  edit shift: Draft<ShiftDetails>,
  engineers: [Engineer],
  saved_engineer: Named? = none,
  on.date_typed,
) {
  <Field
    label="Shift name"
    placeholder="Support desk"
    value={edit @shift.title}
    required
    autofocus
  />
  <div class="field-row">
    <div>
      <label>
        "Engineer"
        <select value={edit @shift.engineer_id} required>
          <option value="">"Choose…"</option>
          if saved_engineer is some(saved) and not engineers.any(it => it.id == saved.id) {
            <option value={saved.id}>"{saved.name} (has left)"</option>
          }
          for engineer in engineers { <option value={engineer.id}>{engineer.name}</option> }
        </select>
      </label>
    </div>
    <Field label="Day" type="date" value={edit @shift.date} on.input={on.date_typed()} required/>
    <Field label="Start" type="time" value={edit @shift.start} required/>
    <Field label="End" type="time" value={edit @shift.end} required/>
  </div>
  if @shift.start.value() is some(start) and @shift.end.value() is some(end) and end <= start {
    <p class="muted hint">"It ends on the next day."</p>
  }
}
