// The hand that tends the fire. It turns presses and drags into what each tool does.
import ./body { Pose }
import ./fire
import ./firebox { Point, point }
import ./hearth { Hearth, highest_reach }
import ./piece { Piece }
import ./shovel
import ./woodpile { Wood }

pub type Tool = poker | tongs | log | round | kindling | matches | bellows | shovel

table wood_for(tool: Tool) -> Wood? {
  :log      => Wood.log
  :round    => Wood.round
  :kindling => Wood.kindling
  else      => none
}

pub type Gesture = choose(Tool) | move(Point) | press | release | leave

// `at` is none when the pointer is away from the picture. `refusals` is how many times in a row
// the wood in hand has been let go, and found no room.
pub type Hand {
  pub readonly tool: Tool = :poker,
  pub readonly at: Point? = none,
  pub readonly refusals: Int = 0,
  pressed_at: Point? = none,
}
  claim @refusals >= 0 and (@pressed_at is none or @at is not none)

pub fn Hand.new() -> Hand { Hand {} }

pub fn Hand.make(edit self, gesture: Gesture, edit hearth: Hearth) {
  spec lays_wood = gesture == :release and old @tool is :log | :round | :kindling
  spec pieces_before = old hearth.fire.pieces.size
  spec has_shovel = old @tool == :shovel and old @pressed_at is not none
  spec is_at_bucket = old @at is some(at) and shovel.is_over_bucket(at)

  // No other tool brings any mass in, so none can hide in what was laid.
  claim lays_wood or hearth.fire.supplied == old hearth.fire.supplied

  // No tool makes or loses any ash, and only laying changes the wood.
  claim hearth.fire.ash() == old hearth.fire.ash()
  claim lays_wood or hearth.fire.wood() == old hearth.fire.wood()

  // Wood that's let go is either laid or refused. Only laying, or another tool, ends the refusals.
  claim if lays_wood and old @pressed_at is not none {
    (hearth.fire.pieces.size == pieces_before + 1 and @refusals == 0)
      or (identical(hearth.fire, old hearth.fire) and @refusals == old @refusals + 1)
  } else {
    @refusals == (if @tool == old @tool { old @refusals } else { 0 })
  }

  // Wood that's laid has its 30 seconds from now.
  claim if hearth.fire.pieces.size > pieces_before {
    hearth.fire.pieces[pieces_before].laid_at == hearth.steps
  }

  // The bucket takes the whole of a load that's let go over it, and nothing else changes it. The
  // shovel is emptied however it's put down.
  claim hearth.fire.bucket
    == old hearth.fire.bucket
      + (if has_shovel and gesture == :release and is_at_bucket { old hearth.fire.load } else { 0 })
  claim if has_shovel and gesture is :release | :leave | :choose(_) { hearth.fire.load == 0 }
  claim has_shovel or hearth.fire.load == old hearth.fire.load

  // The shovel only moves ash, and no other tool covers anything.
  claim if old @tool == :shovel { fire.has_only_moved_ash(hearth.fire, old hearth.fire) }
  claim has_shovel or hearth.fire.cover() <= old hearth.fire.cover()

  match gesture {
    :choose(tool) => {
      @let_go(edit hearth)
      if tool != @tool { @refusals = 0 }
      @tool = tool
    }
    :move(at) => {
      if @shoveling_at() is some(from) { hearth.dig(from, at) }
      @at = at
      hearth.reach_for(within_reach(at))
    }
    :press => @press(edit hearth)
    :release => {
      if @pressed_at is not none and @laying() is some((wood, pose)) {
        @refusals = if hearth.lay(wood, pose, is_by_hand: true) { 0 } else { @refusals + 1 }
      }

      if @shoveling_at() is some(at) and shovel.is_over_bucket(at) { hearth.fill_bucket(at) }
      @let_go(edit hearth)
    }
    :leave => {
      @let_go(edit hearth)
      @at = none
    }
  }
}

// The nearest place in the firebox that a tool can get to.
pub fn within_reach(at: Point) -> Point {
  at.max(point(firebox.left + 1.2, highest_reach))
    .min(point(firebox.right - 1.2, firebox.floor - 1.2))
}

fn Hand.press(edit self, edit hearth: Hearth) {
  at = @at else return
  @pressed_at = at
  match @tool {
    :poker => hearth.thrust_poker(within_reach(at))
    :tongs => hearth.grab(at)
    :matches => hearth.strike_match(within_reach(at), is_held: true)
    :bellows => hearth.bellows.pump(true)
    :log | :round | :kindling | :shovel => {}
  }
}

fn Hand.let_go(edit self, edit hearth: Hearth) {
  if @shoveling_at() is some(at) { hearth.tip_shovel(within_reach(at)) }
  @pressed_at = none
  hearth.let_go()
}

// Where the shovel is, while it's being pressed.
fn Hand.shoveling_at(self) -> Point? {
  if @tool == :shovel and @pressed_at is not none { @at } else { none }
}

// New wood goes where the press began, and lies along the line that it's dragged in.
fn Hand.laying(self) -> (Wood, Pose)? {
  (wood, at) = (try wood_for(@tool), try @at)
  start = @pressed_at else at
  drag = at - start
  angle = if drag.length() > 3.0 { drag.y.atan2(drag.x) } else { 0.0 }
  (wood, Pose { at: within_reach(start), angle })
}

// The wood that would be laid if the hand let go now.
pub fn Hand.offered_wood(self, hearth: Hearth) -> Piece? {
  (wood, pose) = try @laying()
  hearth.room_for(wood, pose)
}

pub fn Hand.finds_no_room(self, hearth: Hearth) -> Bool {
  @laying() is not none and @offered_wood(hearth) is none
}
