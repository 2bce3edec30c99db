// The server doesn't know the station's time zone, so it accepts any date that's today somewhere.
import time

pub fn is_future(date: time.Date, now: Moment) -> Bool { date > time.date(now + 14h) }

pub fn is_past(date: time.Date, now: Moment) -> Bool { date < time.date(now - 12h) }
