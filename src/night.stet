// The dark hours of one date at one place. Times within a night are whole seconds after dusk.
import time
import zone
import ./sky

pub const day_seconds = 86_400

pub type Second = Int where 0 <= it <= day_seconds

// How far below the horizon the Sun is when twilight begins, in degrees.
pub type Depression = F64 where 0.0 <= it <= 18.0, "must be from 0 to 18"

// The sky's formulas are fitted to the centuries around 2000.
pub type Evening = time.Date where 1900 <= it.year <= 2199, "must be in the years 1900 to 2199"

// Morning twilight begins at second `dawn`.
pub data Night { evening: Evening, place: sky.Place, dusk: Moment, dawn: Second }

pub fn Night.moment(self, second: Int) -> Moment { @dusk + Duration.from_seconds(second) }

pub fn Night.track(self, j2000: sky.Position) -> sky.Track {
  sky.Track(@place, sky.precessed(j2000, @dusk), @dusk)
}

spec fn is_dark_at(place: sky.Place, twilight: Depression, start: Moment, second: Second) -> Bool {
  opaque
  sky.is_sun_below(place, start + Duration.from_seconds(second), twilight)
}

// Whether the Sun is past the twilight angle at every second from dusk until `dawn`.
pub spec fn Night.is_dark(self, twilight: Depression) -> Bool {
  every second in 0..@dawn { is_dark_at(@place, twilight, @dusk, second) }
}

spec fn Night.is_in_day_from(self, start: Moment) -> Bool {
  start <= @dusk < @moment(@dawn) <= start + 24h
}

// Whether each unbroken darkness from `start` until second `end` lasts at most `length` seconds.
spec fn no_darkness_is_longer(
  length: Second,
  place: sky.Place,
  twilight: Depression,
  start: Moment,
  end: Second,
) -> Bool {
  every last in length..end {
    any second in last - length..=last { not is_dark_at(place, twilight, start, second) }
  }
}

proof fn counted_from_dusk(night: Night, twilight: Depression, start: Moment, lead: Second) {
  require night.dusk == start + Duration.from_seconds(lead), lead + night.dawn <= day_seconds
  require every second in lead..lead + night.dawn {
    is_dark_at(night.place, twilight, start, second)
  }

  claim night.is_dark(twilight)

  prove every second in 0..night.dawn { is_dark_at(night.place, twilight, night.dusk, second) } by {
    prove is_dark_at(night.place, twilight, start, lead + second)
  }
}

// The first noon by the mean Sun after the date begins. Clocks can be a day away from the Sun, as
// in Kiritimati, so the longitude alone doesn't say which noon that is.
fn noon(place: sky.Place, clocks: zone.Zone, date: time.Date) -> Moment {
  seconds_east = (place.longitude * 240.0).round().to_int() else panic("a longitude is finite")
  midnight = clocks.start_of_day(date)
  wait = (day_seconds / 2 - seconds_east - midnight.seconds()).floor_mod(day_seconds)
  midnight + Duration.from_seconds(wait)
}

// Returns the longest stretch of darkness from this date's noon to the next, or none if it never
// gets dark. Only near a pole can there be two.
pub fn find(place: sky.Place, twilight: Depression, clocks: zone.Zone, evening: Evening) -> Night? {
  claim if result is some(night) {
    night.evening == evening and identical(night.place, place) and night.is_dark(twilight)
  }

  // It's never another date's night, or an empty one.
  claim if result is some(night) { night.is_in_day_from(noon(place, clocks, evening)) }
  claim no_darkness_is_longer(
    result?.dawn else 0,
    place,
    twilight,
    noon(place, clocks, evening),
    day_seconds,
  )

  start = noon(place, clocks, evening)
  var longest: Night? = none, dark_since = 0
  for second in 0..day_seconds {
    // The darkness that's under way began at `dark_since`.
    invariant 0 <= dark_since <= second and second - dark_since <= (longest?.dawn else 0)
    invariant dark_since == 0 or not is_dark_at(place, twilight, start, dark_since - 1)
    invariant every earlier in dark_since..second { is_dark_at(place, twilight, start, earlier) }

    // `longest` is dark throughout, and the longest so far.
    invariant if longest is some(night) {
      night.evening == evening and identical(night.place, place) and night.is_dark(twilight)
    }

    invariant if longest is some(night) { night.is_in_day_from(start) }
    invariant no_darkness_is_longer(longest?.dawn else 0, place, twilight, start, second)

    if not sky.is_sun_below(place, start + Duration.from_seconds(second), twilight) {
      dark_since = second + 1
      continue
    }

    dawn = second + 1 - dark_since
    if dawn > (longest?.dawn else 0) {
      night = Night { evening, place, dusk: start + Duration.from_seconds(dark_since), dawn }
      proof counted_from_dusk(night, twilight, start, dark_since)
      longest = night
    }
  }

  longest
}

// Returns the date of the night that's under way, or else of the coming one. It's none if the
// computer's clock is outside an Evening's years.
pub fn tonight(place: sky.Place, twilight: Depression, clocks: zone.Zone, now: Moment) -> Evening? {
  today = try Evening.of(clocks.to_local(now).date)
  yesterday = try Evening.of(try today.plus_days(-1))
  if find(place, twilight, clocks, yesterday) is some(last) and now < last.moment(last.dawn) {
    return yesterday
  }

  // Where the clocks are far behind the Sun, as UTC is in Australia, a night ends on its own date.
  if find(place, twilight, clocks, today) is some(next) and now >= next.moment(next.dawn) {
    return Evening.of(try today.plus_days(1))
  }

  today
}
