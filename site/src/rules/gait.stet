// Turns a cow's condition into her walk. The animation and the footfall chart are both drawn from
// a Gait, which doesn't depend on her looks or on the way that she's heading.
// Times are in ticks, of which a stride has 100, and lengths are in centimetres.
import ./legs { Leg }
import ./signs { Condition, Limp, Signs, Strength }

pub const stride_ticks = 100
pub const stride_seconds = 1.5
pub const stride_length = 144
pub const sound_stance = 68
pub const sound_step = stride_length / 2

// A nod begins as the sore foot lands, and is at its greatest this many ticks later.
pub const nod_ticks = 25

// The four even beats of a sound walk.
pub table beat(leg: Leg) -> Int {
  :left_hind   => 0
  :left_front  => 25
  :right_hind  => 50
  :right_front => 75
}

// How far each sign departs from a sound walk.
data Amounts { step_lost: Int, stance_lost: Int, nod: Int, arch: Int }

table amounts(strength: Strength) -> Amounts {
  0    => Amounts { step_lost: 0, stance_lost: 0, nod: 0, arch: 0 }
  1    => Amounts { step_lost: 7, stance_lost: 6, nod: 4, arch: 4 }
  2    => Amounts { step_lost: 10, stance_lost: 9, nod: 7, arch: 6 }
  3    => Amounts { step_lost: 14, stance_lost: 15, nod: 11, arch: 10 }
  4    => Amounts { step_lost: 19, stance_lost: 21, nod: 16, arch: 13 }
  else => Amounts { step_lost: 25, stance_lost: 27, nod: 22, arch: 18 }
}

pub type Ticks = Int where 0 <= it < stride_ticks

// A foot lands at a tick, stays down for `stance` ticks, and leaves a print that's `shortfall`
// behind where a sound foot's would be.
pub data Footfall { lands: Ticks, stance: Ticks = sound_stance, shortfall: Int = 0 }

pub fn Footfall.is_down(self, tick: Int) -> Bool {
  (tick - @lands).floor_mod(stride_ticks) < @stance
}

// The chart shows two strides, so that every stance appears whole at least once.
pub const chart_ticks = 2 * stride_ticks

pub data Span { from: Int, to: Int }

// The bars of this foot's row in the chart.
pub fn Footfall.spans(self) -> List<Span> {
  claim every tick in 0..chart_ticks {
    @is_down(tick) == any span in result { span.from <= tick < span.to }
  }

  lifts = @lands + @stance
  var spans = List<Span>()
  if lifts > stride_ticks { spans.push(Span { from: 0, to: lifts - stride_ticks }) }
  spans.push(Span { from: @lands, to: lifts })
  spans.push(Span { from: @lands + stride_ticks, to: min(lifts + stride_ticks, chart_ticks) })
  spans
}

pub fn Footfall.seconds_down(self) -> F64 { F64(@stance) / F64(stride_ticks) * stride_seconds }

// At the tick `peak`, her head is `lift` above its usual height. A dip has a negative lift.
pub data Nod { peak: Int = 0, lift: Int = 0 }

pub data Gait { footfalls: [Footfall; 4], nod: Nod = Nod {}, arch: Int = 0 }

pub fn Gait.footfall(self, leg: Leg) -> Footfall { @footfalls[Int(leg)] }

// How far this foot lands ahead of its partner's last print.
pub fn Gait.step(self, leg: Leg) -> Int {
  sound_step - @footfall(leg).shortfall + @footfall(leg.partner()).shortfall
}

// What an observer could conclude from the walk alone, with the least difference that we'd ask
// anyone to see. A head goes up for a front foot and down for a hind, and the side is that of the
// foot which is carrying that end of her by itself.
spec fn Gait.points_to(self, leg: Leg) -> Bool {
  (foot, partner) = (@footfall(leg), @footfall(leg.partner()))
  nods_its_way = if leg.end == :front { @nod.lift >= 4 } else { @nod.lift <= -4 }
  @step(leg) + 14 <= @step(leg.partner())
    or foot.stance + 6 <= partner.stance
    or (nods_its_way and foot.is_down(@nod.peak) and not partner.is_down(@nod.peak))
}

pub fn gait_of(condition: Condition) -> Gait {
  // The walk points to the sore leg if she has one, and never to a good leg.
  claim every leg: Leg { result.points_to(leg) == (condition.answer() == :sore(leg)) }

  // A sign that she hasn't been given doesn't show at all, and one that she has been given does.
  spec given = condition.signs()
  claim (given.short_step == 0) == every leg: Leg { result.step(leg) == sound_step }
  claim (given.brief_stance == 0) == every leg: Leg {
    result.footfall(leg).stance == sound_stance and result.footfall(leg).lands == beat(leg)
  }

  claim (given.head_nod == 0) == (result.nod.lift == 0)
  claim (given.arched_back == 0) == (result.arch == 0)

  // However lame she is, she never has both feet of a pair in the air.
  claim every leg: Leg {
    every tick in 0..stride_ticks {
      result.footfall(leg).is_down(tick) or result.footfall(leg.partner()).is_down(tick)
    }
  }

  var gait = Gait {
    footfalls: [
      Footfall { lands: beat(:left_front) },
      Footfall { lands: beat(:right_front) },
      Footfall { lands: beat(:left_hind) },
      Footfall { lands: beat(:right_hind) },
    ],
  }

  :lame(sore, signs) = condition else return gait
  footfall = sore_footfall(sore, signs)
  nod = amounts(signs.head_nod).nod
  gait.footfalls[Int(sore)] = footfall
  gait.nod = Nod {
    peak: footfall.lands + nod_ticks,
    lift: if sore.end == :front { nod } else { -nod },
  }

  gait.arch = amounts(signs.arched_back).arch
  gait
}

// She puts a sore foot down a little late, and snatches it up early.
fn sore_footfall(leg: Leg, signs: Signs) -> Footfall {
  lost = amounts(signs.brief_stance).stance_lost
  Footfall {
    lands: beat(leg) + lost / 3,
    stance: sound_stance - lost,
    shortfall: amounts(signs.short_step).step_lost,
  }
}

pub proof fn a_weaker_sign_is_smaller(leg: Leg, weak: Limp, strong: Limp) {
  spec (less, more) = (gait_of(:lame(leg, weak)), gait_of(:lame(leg, strong)))
  claim if weak.short_step < strong.short_step { less.step(leg) > more.step(leg) }
  claim if weak.brief_stance < strong.brief_stance {
    less.footfall(leg).stance > more.footfall(leg).stance
  }

  claim if weak.head_nod < strong.head_nod { less.nod.lift.abs() < more.nod.lift.abs() }
  claim if weak.arched_back < strong.arched_back { less.arch < more.arch }
}
