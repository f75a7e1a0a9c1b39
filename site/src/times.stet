// How a time is put into words, wherever one is shown.
import locale

// This is in the reader's time zone, as in "Fri, Mar 5, 2027, 5:00 PM".
pub fn day_and_time(at: Moment) -> Text {
  "{locale.moment_date(at, :short_weekday)}, {locale.date_time(at)}"
}
