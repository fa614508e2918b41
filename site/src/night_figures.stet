// A night's verdict and its figures, in words.
import ../../share/wording { length_text }
import ../../src/summary { Summary, Verdict }

pub view VerdictBadge(verdict: Verdict) {
  match verdict {
    :undisturbed => <span class="badge">"Undisturbed"</span>
    :long_enough => <span class="badge success">"Enough rest"</span>
    :too_short => <span class="badge warning">"Too little rest"</span>
  }
}

pub view Figures(summary: Summary) {
  <p class="figures">
    <span>"Longest quiet " <b>{length_text(summary.longest_quiet?.length() else 0)}</b></span>
    if summary.interruption_count > 0 {
      <span>
        "Up for " <b>{length_text(summary.minutes_worked)}</b>
        " in {summary.interruption_count.with_noun("interruption", "interruptions")}"
      </span>
    }
    if summary.has_restarted { <span>"Rest started over"</span> }
  </p>
}
