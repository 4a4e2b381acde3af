// Whether a cold fire asks for a match, or for kindling first. Times are from opening the page.
import ./body { Pose }
import ./fire { with_load }
import ./firebox { point }
import ./hearth { Hearth, newest_in }
import ./lines { cold, gentle, no_kindling }
import ./mood { Mood }
import ./shovel { banked_fire, is_covered }
import ./tally { Grams }
import ./tending { click_with, gram, let_go_at, line_of, opened_for, pass, scoop, swept, watch }

test "embers that were banked and went cold ask for kindling, and a fresh stick then lights" {
  set_time_limit(10m)
  var world = banked_fire()
  pass(edit world, 945)
  expect Grams.of(world.hearth.fire).wood == 0 and line_of(world) == no_kindling

  click_with(edit world, :kindling, 33.0, 44.0)
  expect watch(edit world, 5) == [no_kindling, cold]
  stick = newest_in(world.hearth)
  click_with(edit world, :matches, stick.pose.at.x, stick.pose.at.y + 1.5)
  expect watch(edit world, 7) == [cold, gentle]
}

test "a stick that's all covered is no kindling, until the tongs have shaken it" {
  set_time_limit(5m)
  var world = opened_for(540)
  click_with(edit world, :kindling, 33.0, 44.0)
  pass(edit world, 5)
  while not world.hearth.fire.pieces.all(is_covered) {
    expect line_of(world) == cold
    scoop(edit world)
    let_go_at(edit world, point(33.0, 30.0))
  }

  expect watch(edit world, 5) == [cold, no_kindling]
  stick = world.hearth.fire.pieces[0].pose.at
  click_with(edit world, :tongs, stick.x, stick.y)
  expect watch(edit world, 5) == [no_kindling, cold]
}

test "a lone log or round asks for kindling at once, and still does over a match" {
  var world = swept()
  world.advance(1)
  click_with(edit world, each(:log, :round), 33.0, 44.0)
  world.advance(0)
  expect watch(edit world, 1) == [no_kindling]
  click_with(edit world, :matches, 33.0, 45.5)
  expect watch(edit world, 12) == [no_kindling]

  world.start_over(Hearth.laid())
  world.advance(0)
  expect line_of(world) == cold
}

// Each part of this stick has about 16 g of wood.
test "two bare parts of a stick are enough for a match, and one isn't" {
  (grams_tipped, expected) = each((6, Mood.cold), (7, Mood.no_kindling))
  var fire = with_load(grams_tipped * gram)
  fire.lay(:kindling, Pose { at: point(33.0, 44.0) })
  fire.tip(point(33.0, 20.0))
  expect Mood.of(fire) == expected
}
