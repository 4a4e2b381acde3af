// The limits that a fire is judged by, as README.md gives them.
import ./fire { in_air_of, with_flames, with_stick_at }

const cold_stick = 20.0
const hot_stick = 300.0

// Expects one mood at a limit on the flames, and another just past it.
fn expect_limit(fire: Fire, last_mood: Mood, line: Mood, limit: F64, moods: (Mood, Mood)) {
  expect Mood.of(with_flames(limit, fire), last_mood: last_mood, line: line) == moods.0
  expect Mood.of(with_flames(limit + 0.1, fire), last_mood: last_mood, line: line) == moods.1
}

test "in fresh air, the limits on flames go by the last mood, whatever the line is" {
  (fire, line) = (with_stick_at(hot_stick), each(Mood.dying, Mood.burning))
  expect_limit(fire, :burning, line, 400.0, (:burning, :blazing))
  expect_limit(fire, :blazing, line, 280.0, (:burning, :blazing))
  expect_limit(fire, :dying, line, 15.0, (:dying, :burning))
  expect_limit(fire, :burning, line, 5.0, (:dying, :burning))
}

test "over hot wood in stale air, they go by the line, whatever the last mood was" {
  (fire, last_mood) = (in_air_of(29, with_stick_at(hot_stick)), each(Mood.smothered, Mood.burning))
  expect_limit(fire, last_mood, :smothered, 30.0, (:smothered, :burning))
  expect_limit(fire, last_mood, :burning, 10.0, (:smothered, :burning))
}

test "the bellows' flames, and those over cold wood, need no more in stale air than in fresh" {
  hot = in_air_of(29, with_stick_at(hot_stick))
  expect Mood.of(hot, fanned: 15.0) == :smothered and Mood.of(hot, fanned: 15.1) == :burning
  cold = in_air_of(29, with_stick_at(cold_stick))
  expect_limit(cold, :smothered, :smothered, 15.0, (:smothered, :burning))
}

test "embers that run low or are taken back under a promise are dying, from 27% air up to 30%" {
  fire = with_stick_at(each(hot_stick, cold_stick))
  for (percent, expected) in [(29, Mood.dying), (27, Mood.dying), (26, Mood.smothered)] {
    expect Mood.of(in_air_of(percent, fire), line: :glowing) == expected
    expect Mood.of(in_air_of(percent, fire), line: :dying) == :smothered
  }
}
