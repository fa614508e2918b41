// Wording that the page and the server's refusals share.
import ./spans { minutes_in_hour }

pub fn length_text(minutes: Int) -> Text {
  match (minutes / minutes_in_hour, minutes % minutes_in_hour) {
    (0, rest) => "{rest} min"
    (hours, 0) => "{hours} h"
    (hours, rest) => "{hours} h {rest} min"
  }
}

expect [0, 59, 60, 170].map(length_text) == ["0 min", "59 min", "1 h", "2 h 50 min"]
