// How long it takes to drive between two posts.

pub type Minutes = Int where 1 <= it <= 180, "Enter a whole number of minutes from 1 to 180."

// The ids of two posts. The lesser comes first, so that a drive has one time for both ways.
pub type Pair = (Text, Text)

pub fn pair_of(one: Str, other: Str) -> Pair {
  if one < other { (one, other) } else { (other, one) }
}

pub data Drive { minutes: Minutes, is_guess: Bool = false }

// What a pair of posts counts as until a supervisor gives it a time.
pub const guess = Drive { minutes: 15, is_guess: true }

pub fn Drive.of(time: Minutes?) -> Drive {
  if time is some(minutes) { Drive { minutes } } else { guess }
}

// Whatever shows the minutes uses these words, so that a guess is always marked.
pub fn Drive.words(self) -> Text {
  "{@minutes.with_noun("minute", "minutes")}{if @is_guess { " (a guess)" } else { "" }}"
}
