// An engineer's own log.
import locale
import ../../share/spans { moment_of }
import ../../src/log
import ./layout { Field, Shell }

view LogScreen() at "/" in Shell {
  live entries = await Server.log.recent()

  <h1>"My nights"</h1>
  <form
    on.submit={
      await Server.log.add(form)
      form.reset()
    }
  >
    <Field label="Day it started" name="date" type="date" required/>
    <Field label="Start" name="start" type="time" required/>
    <Field label="End" name="end" type="time" required/>
    <button class="primary">"Log it"</button>
  </form>
  <ul class="list">
    for entry in @entries { <li>{locale.date_time(moment_of(entry.start))}</li> }
  </ul>
}
