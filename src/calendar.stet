// The garden's own time. Only the hours of sun are counted, so night passes at once.

pub const hours_per_day = 9
pub const days_per_season = 7
pub const days_per_year = 4 * days_per_season
pub const hours_per_season = hours_per_day * days_per_season
pub const hours_per_year = hours_per_day * days_per_year

const first_clock_hour = 8

// The number of hours since the garden began.
pub type Hour = Size

pub type Season = spring | summer | autumn | winter

// These count from 0.
pub fn hour_of_day(hour: Hour) -> Size { hour % hours_per_day }
pub fn day_of_year(hour: Hour) -> Size { hour % hours_per_year / hours_per_day }

pub fn season(hour: Hour) -> Season { Season.all[day_of_year(hour) / days_per_season] }

pub fn clock_time(hour: Hour) -> Text { "{first_clock_hour + hour_of_day(hour)}:00" }

pub fn date(hour: Hour) -> Text {
  "{season(hour).name} {day_of_year(hour) % days_per_season + 1}"
}

pub fn describe(hour: Hour) -> Text {
  "{clock_time(hour)} on {date(hour)}, year {hour / hours_per_year + 1}"
}

test describe {
  0   => "8:00 on spring 1, year 1"
  8   => "16:00 on spring 1, year 1"
  63  => "8:00 on summer 1, year 1"
  251 => "16:00 on winter 7, year 1"
  252 => "8:00 on spring 1, year 2"
}
