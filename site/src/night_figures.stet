// A night's verdict and its figures, in words.
import ../../share/wording { length_text }
import ../../src/summary { Summary, Verdict }

pub table verdict_text(verdict: Verdict) -> Str {
  :undisturbed => "Undisturbed"
  :long_enough => "Enough rest"
  :too_short   => "Too little rest"
}

pub view VerdictBadge(verdict: Verdict) {
  <span class="badge" class.success={verdict is :long_enough} class.warning={verdict is :too_short}>
    {verdict_text(verdict)}
  </span>
}

pub view Figures(summary: Summary) {
  <p class="figures">
    <span>"Longest quiet " <b>{length_text(summary.longest_quiet?.length() else 0)}</b></span>
    if summary.interruption_count > 0 {
      <span>
        "Up for " <b>{length_text(summary.minutes_worked)}</b>
        " in {summary.interruption_count.with_noun("interruption", "interruptions")}"
      </span>
    }
    if summary.has_restarted { <span>"Rest started over"</span> }
  </p>
}
