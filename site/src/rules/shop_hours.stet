// When customers can come, and so how long a delivered crate has to wait for its first.

// They come on the hour, from 08:00 to 19:00.
pub fn is_open(hour: Int) -> Bool { 8 <= hour.floor_mod(24) <= 19 }

// The hour of a crate's first chance of a customer. None comes for it as it's being unloaded.
pub fn first_chance(unloaded_at: Int) -> Int {
  claim 1 <= result - unloaded_at <= 13
  claim is_open(result) and every hour in unloaded_at + 1..result { not is_open(hour) }

  next = unloaded_at + 1
  if is_open(next) { next } else { next + (8 - next).floor_mod(24) }
}
