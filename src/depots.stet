// Depots and their duties. All times are in minutes.

pub const minutes_per_day = 24 * 60
pub const days_per_week = 7
pub const minutes_per_week = days_per_week * minutes_per_day

pub type Day = mon | tue | wed | thu | fri | sat | sun

pub type Name = Text
  where not it.is_blank(), "can't be blank",
    not it.chars.any(c => c.is_unsafe_to_print()), "can't have a control character"

// Both times count from the midnight that begins the duty's day, so a duty that ends the next
// morning has a sign-off past 1440.
pub type SignOn = Int where 0 <= it < minutes_per_day
pub type SignOff = Int where 0 <= it <= 2 * minutes_per_day

pub type Rest = Int where 0 <= it <= minutes_per_week

// A row has at most MaxDuties duties and MaxMinutes of duty, and there are at most MaxRun duties
// between one clear day and the next.
pub type MaxDuties = Int where 1 <= it <= days_per_week
pub type MaxMinutes = Int where 1 <= it <= minutes_per_week
pub type MaxRun = Int where 1 <= it <= 99

pub data Duty { name: Name, day: Day, sign_on: SignOn, sign_off: SignOff }
  where sign_on < sign_off, "sign_off has to be after sign_on"

pub fn Duty.minutes(self) -> Int { @sign_off - @sign_on }

// Such a duty keeps the next day from being clear.
pub fn Duty.is_overnight(self) -> Bool { @sign_off > minutes_per_day }

pub data Depot {
  name: Name,
  crews: Size,
  min_rest: Rest,
  max_duties: MaxDuties? = none,
  max_minutes: MaxMinutes? = none,
  max_run: MaxRun? = none,
  duties: List<Duty> = [],
  partner: Size? = none,  // The position, among all the depots, of the one to borrow from first.
}

pub fn Depot.has_limits(self) -> Bool {
  @max_duties is not none or @max_minutes is not none or @max_run is not none
}

// No link could hold such a duty.
pub data TooLong { duty: Name, minutes: Int, max_minutes: MaxMinutes }

pub TooLong is Shown {
  fn text(self) -> Text {
    "duty {@duty} lasts {@minutes} minutes, but its depot's max_minutes is {@max_minutes}"
  }
}

pub fn Depot.check_length(self, duty: Duty) {
  if @max_minutes is some(max_minutes) and duty.minutes() > max_minutes {
    fail TooLong { duty: duty.name, minutes: duty.minutes(), max_minutes }
  }
}
