// Decides where the paper is held. One pointer can't stretch anything by itself, so a thread takes
// the far end of the fish, and pulls back as far as the player pulls.
import vectors { Vec2, vec2 }
import ../paper/fish
import ../paper/pieces { Paper }
import ../picture/light
import ./mesh { Anchor, Mesh }
import ./sheet { Grip, Sheet }

// A finger this near to the paper catches it, in millimeters.
const finger_reach = 12.0

// How far from the glass a hand holds the paper, which leaves its strips room to turn.
const lift = 14.0

// A spot this far from the fish's edge is drawn toward the viewer as it's dragged, which is how
// rings and spirals open.
const inner_depth = 34.0

// How far each thread draws its end of the fish when they hold it open, and how fast.
const thread_travel = 48.0
const thread_speed = 2.4

// A pointer that's down. Its places are where it seems to be on the glass.
pub data Finger { id: Int, start: Vec2<F64>, at: Vec2<F64> }

// A spot where the paper can be held. Every shard has one.
data Spot { anchor: Anchor, home: Vec2<F64>, is_hanging: Bool }

// `start` is where the spot was seen when it was caught. `rise` goes from 0 at an edge to 1 well
// inside the fish.
data Hold { spot: Spot, start: Vec2<F64>, rise: F64 = 0.0 }

// A thread draws its end along `away`, by as much as the player's hand has passed `slack`.
data Thread { hold: Hold, away: Vec2<F64>, slack: F64 }

// A hand or a thread, and the spot that it pulls toward `toward`. A thread runs off along `away`.
pub data Pull { spot: Spot, toward: Vec2<F64>, height: F64 = lift, away: Vec2<F64>? = none }

pub type Hands {
  spots: List<Spot>,

  // A finger that missed the paper holds nothing.
  holds: Map<Int, Hold?> = Map(),
  thread: Thread? = none,
  seconds_open: F64 = 0.0,
}

pub fn Hands.new(paper: Paper, mesh: Mesh, hanging_piece: Size) -> Hands {
  spots = mesh.patches.flat_map(patch => patch.shards.map(shard => {
    home = paper.shards[shard].middle()
    Spot { anchor: patch.anchor(home), home, is_hanging: patch.piece == hanging_piece }
  }))

  Hands { spots }
}

fn Spot.seen(self, sheet: Sheet) -> Vec2<F64> { light.project(@anchor.blend(sheet.positions)) }

pub fn Pull.grip(self) -> Grip {
  Grip { anchor: @spot.anchor, hand: light.unproject(@toward, @height) }
}

pub fn Pull.seen(self, sheet: Sheet) -> Vec2<F64> { @spot.seen(sheet) }

// The pulls of the player's fingers, and of the thread that answers them.
pub fn Hands.follow(edit self, fingers: [Finger], sheet: Sheet) -> List<Pull> {
  @seconds_open = 0.0
  if @holds.keys() != fingers.map(finger => finger.id) { @change_holds(fingers, sheet) }

  var pulls = fingers.filter_map(finger => {
    hold = try (try @holds.get(finger.id))
    drag = finger.at - finger.start
    height = lift + min(drag.length(), 130.0) * hold.rise
    some(Pull { spot: hold.spot, toward: hold.start + drag, height })
  })

  if pulls.filter(pull => pull.spot.is_hanging) is [pull] and @answer(pull, sheet) is some(answer) {
    pulls.push(answer)
  }

  pulls
}

fn Hands.change_holds(edit self, fingers: [Finger], sheet: Sheet) {
  @holds = Map.of(fingers, finger => {
    (finger.id, @holds.get(finger.id) else @catch_at(finger.start, sheet))
  })

  @thread = none
}

fn Hands.catch_at(self, place: Vec2<F64>, sheet: Sheet) -> Hold? {
  spot = try @spots.min_by(spot => (spot.seen(sheet) - place).length_squared().ordered_bits())
  start = spot.seen(sheet)
  if (start - place).length() > finger_reach { return none }

  depth = if spot.is_hanging { fish.distance_to_edge(spot.home) } else { 0.0 }
  Hold { spot, start, rise: (depth * 2.0 / inner_depth - 1.0).clamp(0.0, 1.0) }
}

// The thread waits until it can tell which way the player is pulling.
fn Hands.answer(edit self, pull: Pull, sheet: Sheet) -> Pull? {
  tug = pull.toward - pull.seen(sheet)
  if @thread is none and tug.length() > 1.0 { @thread = @tie_opposite(pull, tug, sheet) }
  thread = try @thread
  drawn = max((pull.toward - thread.hold.start).length() - thread.slack, 0.0)
  Pull {
    spot: thread.hold.spot,
    toward: thread.hold.start + thread.away * drawn,
    away: thread.away,
  }
}

// An edge is answered from across the fish, and a spot near the middle from behind the tug.
fn Hands.tie_opposite(self, pull: Pull, tug: Vec2<F64>, sheet: Sheet) -> Thread? {
  away = try ((@middle() - pull.spot.home) / 50.0 - tug.normalize_or_zero()).normalize()
  spot = try @farthest(away)
  start = spot.seen(sheet)
  Thread { hold: Hold { spot, start }, away, slack: (pull.seen(sheet) - start).length() }
}

// The pulls of two threads that hold the fish open by its nose and its tail, swaying a little.
pub fn Hands.hold_open(edit self, seconds: F64) -> List<Pull> {
  @let_go()
  @seconds_open += seconds
  drawn = thread_travel * (1.0 - (-thread_speed * @seconds_open).exp())
  [-1.0, 1.0].filter_map(side => {
    spot = try @farthest(vec2(side, 0.0))
    sway = vec2(side * (@seconds_open * 1.3).sin() * 0.1, (@seconds_open * 1.3 - side).sin() * 0.14)
    some(Pull { spot, toward: spot.home + (vec2(side, 0.0) + sway) * drawn, away: vec2(side, 0.0) })
  })
}

fn Hands.let_go(edit self) {
  @holds = Map()
  @thread = none
}

fn Hands.middle(self) -> Vec2<F64> {
  var low = vec2(F64.infinity(), F64.infinity()), high = -low
  for spot in @spots {
    if spot.is_hanging { (low, high) = (low.min(spot.home), high.max(spot.home)) }
  }

  low.mix(high, 0.5)
}

// The end of the hanging piece that lies this way from its middle.
fn Hands.farthest(self, direction: Vec2<F64>) -> Spot? {
  middle = @middle()
  @spots.filter(spot => spot.is_hanging).max_by(spot => {
    offset = spot.home - middle
    (offset.dot(direction) - offset.cross(direction).abs()).ordered_bits()
  })
}

// How much farther apart the fish's first two holds are than on the flat sheet, as a fraction.
pub fn stretch_between(pulls: [Pull], sheet: Sheet) -> F64 {
  [one, other, ..] = pulls.map(pull => pull.spot).filter(spot => spot.is_hanging) else return 0.0
  apart = (one.anchor.blend(sheet.positions) - other.anchor.blend(sheet.positions)).length()
  max(apart / max((one.home - other.home).length(), 1.0) - 1.0, 0.0)
}
