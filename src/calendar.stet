// When each year of a game ends.

pub const week = 168h

const least_time_to_plan = 96h

// Years end at the same time each week, whenever the last one was really played. So an early end
// or an outage doesn't shift the committee's day, and weeks that were missed aren't caught up.
// The last deadline gives only that time of the week, since a wrong clock may have set it far off.
pub fn next_deadline(last_deadline: Moment, now: Moment) -> Moment {
  require (now + 264h) - now == 264h  // A Moment stops counting in the year 20237.

  claim 96h <= result - now < 96h + 168h
  claim (result - last_deadline).micros() % 168h.micros() == 0
  claim if last_deadline <= now <= last_deadline + 72h { result == last_deadline + 168h }

  last_deadline + (now + least_time_to_plan - last_deadline).round_up(week)
}
