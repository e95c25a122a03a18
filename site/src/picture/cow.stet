// Draws a cow from the side. Her colors are in cow.css.
import ../rules/gait { Gait, stride_length }
import ../rules/legs { Heading, Leg, Side, leg_at }
import ../rules/look { Look }
import ./outline { Head }
import ./pose

// Her head reaches further than her tail, so she's drawn this far back to be in the middle.
const centering = -28.0

// `marked` is a leg to pick out in color, once the answer is known.
pub view Cow(gait: Gait, look: Look, heading: Heading, time: F64, marked: Leg?) {
  live near = heading.near_side()
  live head = outline.head_at(pose.head_lift(gait, time))

  <g
    class="cow coat-{look.coat.name}"
    transform="scale({F64(heading.dx) * look.scale()} {look.scale()}) translate({centering} 0)"
  >
    <ellipse class="shadow" cx="8" cy="0" rx="104" ry="8"/>
    <g class="far" transform="translate(0 -4)">
      <Prints gait={gait} side={@near.other()} time={time} marked={marked}/>
      <Legs gait={gait} side={@near.other()} time={time} marked={marked}/>
    </g>
    <Tail time={time}/>
    <Udder/>
    <g class="near" transform="translate(0 4)">
      <Prints gait={gait} side={@near} time={time} marked={marked}/>
      <Legs gait={gait} side={@near} time={time} marked={marked}/>
      <Trunk gait={gait} look={look} near={@near} time={time} head={@head}/>
      <Face head={@head}/>
    </g>
  </g>
}

// One side's trail of prints. A hind print is drawn over the front one that it should match.
view Prints(gait: Gait, side: Side, time: F64, marked: Leg?) {
  for leg in [leg_at(side, :front), leg_at(side, :hind)] {
    <g
      class="prints {leg.end.name}"
      class.marked={marked == leg}
      transform="translate({(pose.last_print(gait, leg, time) - 7.0).to_fixed(2)} 0.5)"
    >
      for strides_ago in 0..4 {
        <ellipse cx={-strides_ago * stride_length} rx="7" ry="1.9"/>
      }
    </g>
  }
}

view Legs(gait: Gait, side: Side, time: F64, marked: Leg?) {
  for leg in [leg_at(side, :hind), leg_at(side, :front)] {
    hoof = pose.hoof(gait, leg, time)
    <g class="leg {leg.end.name}" class.marked={marked == leg}>
      <path class="limb" d={outline.leg(leg, hoof)}/>
      <path
        class="hoof"
        transform="translate({hoof.toe.pair()}) rotate({hoof.tilt.to_fixed(1)})"
        d="M 0.5 0 H -13 Q -14.5 -3 -13.5 -6.5 L -4 -8.5 Q -1 -5 0.5 0 Z"
      />
    </g>
  }
}

// Her patches run on from her trunk to her near legs, so all three are shaded as one hide.
view Trunk(gait: Gait, look: Look, near: Side, time: F64, head: Head) {
  live body = outline.body(F64(gait.arch), head)
  live patches = outline.markings(look)
  live limbs = [leg_at(near, :hind), leg_at(near, :front)].map(
    leg => outline.leg(leg, pose.hoof(gait, leg, time))
  )

  <defs>
    <clipPath id="hide">
      <path d={@body}/>
      for i, limb in @limbs key i { <path d={limb}/> }
    </clipPath>
    <clipPath id="upper-legs"><rect x="-150" y="-98" width="300" height="44"/></clipPath>
    <linearGradient id="roundness" gradientUnits="userSpaceOnUse" x2="0" y1="-150" y2="-45">
      <stop offset="0" stop-color="white" stop-opacity="0.16"/>
      <stop offset="0.4" stop-color="#40280f" stop-opacity="0"/>
      <stop offset="0.8" stop-color="#40280f" stop-opacity="0.16"/>
      <stop offset="1" stop-color="#40280f" stop-opacity="0"/>
    </linearGradient>
  </defs>
  <path class="body" d={@body}/>
  <g clip-path="url(#hide)">
    <g clip-path="url(#upper-legs)">
      for i, limb in @limbs key i { <path class="muscle" d={limb}/> }
    </g>
    for i, patch in @patches key i { <path class="patch" d={patch}/> }
    <rect fill="url(#roundness)" x="-150" y="-180" width="300" height="140"/>
  </g>
  <g clip-path="url(#upper-legs)">
    for i, limb in @limbs key i { <path class="crease" d={limb}/> }
  </g>
  <path class="crease faint" d="M -52 -134 q 8 -3 11 6 M -32 -130 q 8 10 1 24"/>
}

view Tail(time: F64) {
  live tip = outline.tail_tip(time)
  live curve = "M -74 -134 C -90 -136 -87 -104 {@tip.pair()}"

  <path class="tail-edge" d={@curve}/>
  <path class="tail" d={@curve}/>
  <path
    class="switch"
    transform="translate({@tip.pair()})"
    d="M 0 -4 C 6 4 5 14 -1 23 C -6 14 -6 4 0 -4 Z"
  />
}

view Udder() {
  <path class="udder" d="M -47 -50 v 8 q 2 3 4 0 v -8 M -33 -50 v 8 q 2 3 4 0 v -8"/>
  <path class="udder" d="M -62 -88 C -66 -58 -54 -48 -40 -48 C -26 -48 -18 -54 -14 -72 Z"/>
}

view Face(head: Head) {
  <g class="head" transform="translate({head.poll.pair()}) rotate({head.tilt.to_fixed(1)})">
    <path class="ear" d="M 3 3 C -5 1 -10 -5 -10 -11 C -2 -11 6 -7 9 0 Z"/>
    <path
      class="skull"
      d="M -3 2 C 0 -6 11 -5 16 2 C 22 10 30 22 39 31 C 44 37 38 47 29 45 C 20 42 8 38 1 30 C -6 22 -7 10 -3 2 Z"
    />
    <path
      class="blaze"
      d="M 9 -2 C 13 -1 15 1 17 5 C 22 12 28 21 35 28 L 31 31 C 24 23 21 12 9 -2 Z"
    />
    <path
      class="muzzle"
      d="M 36 28 C 46 35 40 48 29 45.5 C 26 44.5 24 44 22 42.5 C 24 35 29 30 36 28 Z"
    />
    <path class="feature" d="M 35.5 34 q 2.5 0.5 2 3.5 M 34 43 q -4 -0.5 -7 -3"/>
    <ellipse class="eye" cx="12" cy="14" rx="3" ry="2.7"/>
    <circle fill="white" cx="12.9" cy="13" r="0.9"/>
    <path class="ear" d="M 2 6 C -3 -1 -14 -2 -21 2 C -17 11 -5 14 2 6 Z"/>
    <path class="inner-ear" d="M -2 6 C -6 2 -12 2 -16 3.5 C -13 8 -7 9 -2 6 Z"/>
    <path class="tag" d="M -10 7 h 2 v 3 l 2.5 1.5 v 6 h -7 v -6 l 2.5 -1.5 Z"/>
  </g>
}
