// Lets tests write a time of day, such as 08:30, where the protocol has a whole timestamp.
import time

const day = "2027-06-01"

// Takes a time such as 08:30 or 08:30:15.
pub fn moment_at(time_of_day: Str) -> Moment {
  seconds = if time_of_day.size == 5 { ":00" } else { "" }
  time.parse("{day}T{time_of_day}{seconds}Z") else panic("a test has a bad time")
}

pub fn lengthen(request: Str) -> Text {
  request.split(' ')
    .map(word => if word.size == 5 and word.has(':') { "{day}T{word}:00Z" } else { copy word })
    .join(" ")
}

pub fn shorten(reply: Str) -> Text { reply.replace("{day}T", "").replace(":00Z", "") }
