// Who has been carrying the nights.
import extra/data_table { column }
import ../../share/wording { length_text }
import ../../src/summary { Verdict }
import ../../src/trends { Load }
import ./layout { Shell }
import ./night_figures { verdict_text }
import ./times { day_text }

view TrendsScreen() at "/trends" in Shell {
  live loads = await Server.trends.loads()
  live columns = [
    column("name", "Engineer"),
    column("strip", "Night by night", width: 400, has_data: false),
    column("short_nights", "Short nights"),
    column("interruption_count", "Interruptions"),
    column("minutes_worked", "Time up"),
    column("recent_covers", "Shifts covered"),
  ]
  live table = data_table.table(
    @loads,
    load => load.id,
    @columns,
    default_sort: "-short_nights",
    is_paged: false,
  )

  <title>"Trends"</title>
  <header>
    <hgroup>
      <h1>"Trends"</h1><p>"Who has carried the last 28 nights, and who has covered for them."</p>
    </hgroup>
  </header>
  <data_table.Table
    table={@table}
    label="Each engineer's last 28 nights"
    empty="There are no engineers yet."
  >
    view cell(load, field) {
      match field {
        "name" => <a href="/log/{load.id}">{load.name}</a>
        "strip" => <Strip load={load}/>
        "minutes_worked" => "{length_text(load.minutes_worked)}"
        else => "{@table.cell_text(load, field)}"
      }
    }
  </data_table.Table>
  <p class="row key" aria-hidden="true">
    for verdict in Verdict.all {
      <span><i class="square {verdict.name}"></i>{verdict_text(verdict)}</span>
    }
  </p>
}

view Strip(load: Load) {
  <span class="strip">
    for night in load.nights {
      label = "{day_text(night.morning)}: {verdict_text(night.verdict)}"
      <i class="square {night.verdict.name}" role="img" aria-label={label} data-tip={label}></i>
    }
  </span>
}
