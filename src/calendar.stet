// When each year of a game ends.

pub const week = 168h

const least_time_to_plan = 96h

// Years end at the same time each week, whenever the last one was really played. So an early end
// or an outage doesn't shift the committee's day, and weeks that were missed aren't caught up.
pub fn next_deadline(last_deadline: Moment, now: Moment) -> Moment {
  claim 96h <= result - now < 96h + 168h
  claim (result - last_deadline).micros() % 168h.micros() == 0
  claim if last_deadline <= now <= last_deadline + 72h { result == last_deadline + 168h }

  var deadline = last_deadline
  while deadline - now < least_time_to_plan {
    invariant if now <= last_deadline + 72h {
      deadline == last_deadline or deadline == last_deadline + week
    }

    deadline += week
  }

  deadline
}
