// How the page puts things into words.

pub fn time_of_day(hour: Int) -> Text { "{(hour % 24).zero_pad(2)}:00" }

pub fn moment(hour: Int) -> Text { "Day {hour / 24 + 1}, {time_of_day(hour)}" }
