// Decides where the paper is held. One pointer can't stretch anything by itself, so threads take
// the part of the player's other hand.
import vectors { Vec2, vec2 }
import ../paper/pieces { Paper }
import ../paper/seams { Rim }
import ../picture/light
import ./mesh { Anchor, Mesh }
import ./sheet { Grip, Sheet }

// A finger this near to the paper catches it, in millimeters.
const finger_reach = 12.0

// How far from the glass a hand holds the paper, which leaves its strips room to turn.
const lift = 14.0

// A spot this far from the fish's edge is drawn toward the viewer as it's dragged, which is how
// rings and spirals open.
const inner_depth = 26.0
const highest_rise = 130.0

// How far each thread draws its end of the fish when they hold it open, and how fast.
const thread_travel = 48.0
const thread_speed = 2.4

// A pointer that's down, with a new id for each press. Its places are where it seems to be on the
// glass.
pub data Finger { id: Int, start: Vec2<F64>, at: Vec2<F64> }

// A spot where the paper can be held. Every shard has one.
data Spot { anchor: Anchor, home: Vec2<F64>, is_hanging: Bool }

// An edge of the fish is answered by a thread across from it, and its middle by one at each end.
type Kind = scrap | edge(Thread) | middle

// `start` is where the spot was seen when it was caught.
data Hold { spot: Spot, start: Vec2<F64>, kind: Kind }

// A thread draws its spot along `away`.
data Thread { spot: Spot, away: Vec2<F64> }

// A hand or a thread, and the spot that it pulls toward `toward`. A thread runs off along `away`.
pub data Pull { spot: Spot, toward: Vec2<F64>, height: F64 = lift, away: Vec2<F64>? = none }

pub type Hands {
  spots: List<Spot>,

  // These are of the hanging piece, whose edge isn't the fish's outline once it has lost a part.
  middle: Vec2<F64>,
  edge: List<Rim>,
  ends: List<Thread>,

  // A finger that missed the paper holds nothing.
  holds: Map<Int, Hold?> = Map(),
  seconds_open: F64 = 0.0,
}

pub fn Hands.new(paper: Paper, mesh: Mesh, hanging_piece: Size) -> Hands {
  spots = mesh.patches.flat_map(patch => patch.shards.map(shard => {
    home = paper.shards[shard].middle()
    Spot { anchor: patch.anchor(home), home, is_hanging: patch.piece == hanging_piece }
  }))

  middle = middle_of(spots.filter(spot => spot.is_hanging))
  ends = [vec2(-1.0, 0.0), vec2(1.0, 0.0)].map(away => tie(spots, middle, away))
  Hands { spots, middle, edge: paper.edge_of(hanging_piece), ends }
}

// The middle of the box around some spots, as they lie flat.
fn middle_of(spots: [Spot]) -> Vec2<F64> {
  var low = vec2(F64.infinity(), F64.infinity()), high = -low
  for spot in spots { (low, high) = (low.min(spot.home), high.max(spot.home)) }
  low.mix(high, 0.5)
}

// Ties a thread to the end of the hanging piece that lies this way from a place.
fn tie(spots: [Spot], from: Vec2<F64>, away: Vec2<F64>) -> Thread {
  spot = spots.filter(it => it.is_hanging).max_by(it => {
    offset = it.home - from
    (offset.dot(away) - offset.cross(away).abs()).ordered_bits()
  })

  Thread { spot: spot else panic("no piece is empty"), away }
}

fn Thread.drawn_by(self, travel: Vec2<F64>) -> Pull {
  Pull { spot: @spot, toward: @spot.home + travel, away: @away }
}

fn Spot.seen(self, sheet: Sheet) -> Vec2<F64> { light.project(@anchor.blend(sheet.positions)) }

pub fn Pull.seen(self, sheet: Sheet) -> Vec2<F64> { @spot.seen(sheet) }

pub fn Pull.grip(self) -> Grip {
  Grip { anchor: @spot.anchor, hand: light.unproject(@toward, @height) }
}

// The pulls of the player's fingers, and of the threads that answer a finger that's alone.
pub fn Hands.follow(edit self, fingers: [Finger], sheet: Sheet) -> List<Pull> {
  @seconds_open = 0.0
  @holds = Map.of(fingers, it => (it.id, @holds.get(it.id) else @catch_at(it.start, sheet)))

  var pulls = List<Pull>(), answers = List<Pull>()
  for finger in fingers {
    hold = (@holds.get(finger.id) else none) else continue
    pull = hold.dragged_by(finger.at - finger.start)
    answers += @answer(hold.kind, pull)
    pulls.push(pull)
  }

  if pulls.count(pull => pull.spot.is_hanging) == 1 { pulls + answers } else { pulls }
}

fn Hands.catch_at(self, place: Vec2<F64>, sheet: Sheet) -> Hold? {
  spot = try @spots.min_by(spot => (spot.seen(sheet) - place).length_squared().ordered_bits())
  start = spot.seen(sheet)
  if (start - place).length() > finger_reach { return none }
  Hold { spot, start, kind: @kind_of(spot) }
}

fn Hands.kind_of(self, spot: Spot) -> Kind {
  if not spot.is_hanging { return :scrap }

  rim = @edge.min_by(it => (it.from - spot.home).length_squared().ordered_bits())
    else panic("every piece has an edge")
  if (rim.from - spot.home).length() > inner_depth { return :middle }

  // An edge that was cut may face any way, even toward the middle.
  inward = if rim.beyond is none { @middle - spot.home } else { @inward_from(rim.from) }
  away = inward.normalize() else return :middle
  :edge(tie(@spots, spot.home, away))
}

// The way in which the nearby paper lies from a place on the edge.
fn Hands.inward_from(self, place: Vec2<F64>) -> Vec2<F64> {
  var total = Vec2<F64>.zero()
  for spot in @spots {
    offset = spot.home - place
    if spot.is_hanging and offset.length() <= inner_depth { total += offset }
  }

  total
}

fn Hold.dragged_by(self, drag: Vec2<F64>) -> Pull {
  rise = if @kind is :middle { min(drag.length() * 1.5, highest_rise) } else { 0.0 }
  Pull { spot: @spot, toward: @start + drag, height: lift + rise }
}

// A thread across from the hand draws back as far as the hand has drawn out.
fn Hands.answer(self, kind: Kind, pull: Pull) -> List<Pull> {
  match kind {
    :scrap => []
    :middle => @ends.map(thread => thread.drawn_by(Vec2<F64>.zero()))
    :edge(thread) => {
      slack = (pull.spot.home - thread.spot.home).length()
      [thread.drawn_by(thread.away * max((pull.toward - thread.spot.home).length() - slack, 0.0))]
    }
  }
}

// The pulls of two threads that hold the fish open by its nose and its tail. They sway in a breeze.
pub fn Hands.hold_open(edit self, seconds: F64, breeze: F64) -> List<Pull> {
  @holds = Map()
  @seconds_open += seconds
  travel = thread_travel * (1.0 - (-thread_speed * @seconds_open).exp())
  phase = @seconds_open * 1.3
  @ends.map(thread => {
    sway = vec2(thread.away.x * phase.sin() * 0.1, (phase - thread.away.x).sin() * 0.14)
    thread.drawn_by((thread.away + sway * breeze) * travel)
  })
}
