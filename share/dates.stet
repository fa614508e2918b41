// Counting days, as both the server and the page do.
import time { Date }

// Anyone can send a date at either end of the calendar, and it then stays where it is.
pub fn days_after(date: Date, days: Int) -> Date { date.plus_days(days) else date }
