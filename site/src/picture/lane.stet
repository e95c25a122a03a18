// The farm lane that a cow walks along. The camera keeps level with her, so it's the scenery that
// moves. Its colors are in lane.css.
import ../rules/gait { Gait, stride_length }
import ../rules/legs { Heading, Leg }
import ../rules/look { Look }
import ./cow { Cow }

// She takes this many strides to get from one barn to the other.
pub const pass_strides = 7.5

// No call is taken until her front legs are out of the barn. That keeps the second half of a double
// click from answering for a cow that nobody has seen.
pub const strides_before_a_call = 0.75

// A barn reaches this far in front of a cow who's standing in it, which hides the largest.
const barn_reach = 135.0

// Each layer of scenery repeats at this distance, which is the width of the picture.
const tile_width = 560.0

// With `has_barns`, she comes out of one at time 0 and is inside the other at `pass_strides`.
// Otherwise the lane has no end.
pub view Lane(gait: Gait, look: Look, heading: Heading, time: F64, marked: Leg?, has_barns: Bool) {
  live stride = F64(stride_length) * look.scale()

  <Scenery
    label="{look.name} the {look.coat.breed}, walking {heading.name}"
    stride={@stride}
    camera={F64(heading.dx) * (time - pass_strides / 2.0) * @stride}
    has_barns={has_barns}
  >
    // Her prints go with her, or they could be studied at leisure on a first look.
    if not has_barns or time < pass_strides {
      <Cow gait={gait} look={look} heading={heading} time={time} marked={marked}/>
    }
  </Scenery>
}

// One of the barns, with no cow and no prints to go by.
pub view EmptyLane(has_gone_in: Bool) {
  stride = F64(stride_length)
  end = pass_strides / 2.0 * stride

  <Scenery
    label="The empty lane"
    stride={stride}
    camera={if has_gone_in { end } else { -end }}
    has_barns={true}
  />
}

// `camera` is how far to the right of the middle of the lane she is.
view Scenery(label: Str, stride: F64, camera: F64, has_barns: Bool, children: view() = view() {}) {
  <svg
    class="lane"
    viewBox="-280 -212 {tile_width} 256"
    preserveAspectRatio="xMidYMid slice"
    role="img"
    aria-label={label}
  >
    <linearGradient id="sky" x2="0" y2="1">
      <stop offset="0" stop-color="#a9d3ea"/>
      <stop offset="0.8" stop-color="#f1f3df"/>
    </linearGradient>
    <rect fill="url(#sky)" x="-300" y="-220" width="600" height="150"/>
    <Layer shift={camera * 0.03}><Clouds/></Layer>
    <Layer shift={camera * 0.08}><Hills/></Layer>
    <Layer shift={camera * 0.2}><Hedge/></Layer>
    <rect class="field" x="-300" y="-88" width="600" height="70"/>
    <Layer shift={camera}><Track/></Layer>
    children()
    if has_barns {
      door = pass_strides / 2.0 * stride - barn_reach
      <g transform="translate({(-door - camera).to_fixed(2)} 0) scale(-1 1)"><Barn/></g>
      <g transform="translate({(door - camera).to_fixed(2)} 0)"><Barn/></g>
    }
    <Layer shift={camera * 1.15}><Verge/></Layer>
  </svg>
}

view Layer(shift: F64, children: view()) {
  <g transform="translate({(-tile_width / 2.0 - shift.floor_mod(tile_width)).to_fixed(2)} 0)">
    children()
    <g transform="translate({tile_width} 0)">children()</g>
  </g>
}

view Clouds() {
  <path class="cloud" d="M 50 -180 a 9 9 0 0 1 12 -9 a 14 14 0 0 1 27 -2 a 10 10 0 0 1 16 11 Z"/>
  <path class="cloud" d="M 250 -192 a 7 7 0 0 1 10 -6 a 10 10 0 0 1 19 0 a 6 6 0 0 1 9 6 Z"/>
  <path class="cloud" d="M 420 -168 a 8 8 0 0 1 11 -8 a 13 13 0 0 1 25 -1 a 9 9 0 0 1 15 9 Z"/>
}

view Hills() {
  <path
    class="hill distant"
    d="M 0 -112 Q 70 -142 160 -120 T 330 -126 T 470 -118 Q 520 -100 561 -112 V -80 H 0 Z"
  />
  <path
    class="hill"
    d="M 0 -100 Q 90 -92 170 -106 T 340 -102 T 500 -106 Q 530 -103 561 -100 V -80 H 0 Z"
  />
}

view Hedge() {
  <path class="hedge" d="M 0 -86 v -7{" q 10 -5 20 0 q 7 -3 15 0".repeat(16)} h 1 v 7 Z"/>
  for x in [70, 104, 400] {
    <g transform="translate({x} -88) scale({if x == 104 { 0.7 } else { 1.0 }})">
      <rect class="trunk" x="-1.5" y="-16" width="3" height="16"/>
      <path class="tree" d="M -10 -12 a 9 9 0 0 1 -3 -17 a 13 13 0 0 1 25 -1 a 9 9 0 0 1 -2 18 Z"/>
    </g>
  }
}

// The ground that she walks on is kept plain, so that her legs and prints stand out.
view Track() {
  <rect class="track" y="-22" width={tile_width + 1.0} height="66"/>
  for i in 0..8 {
    <path class="tuft" transform="translate({i * 70 + i * i % 5 * 7} -21)" d={tuft}/>
    <ellipse
      class="pebble"
      cx={i * 70 + 30}
      cy={if i % 3 == 0 { -15 } else { 13 + i % 4 }}
      rx="2"
      ry="0.9"
    />
  }
}

const tuft = "M 0 0 l -3 -6 m 3 6 v -8 m 0 8 l 4 -6"

view Verge() {
  <path class="verge" d="M 0 50 V 23{" q 20 -3 40 0 t 40 0".repeat(7)} h 1 V 50 Z"/>
  for i in 0..7 {
    <g transform="translate({i * 80 + i * i % 4 * 11 + 10} {32 + i % 3 * 4})">
      <path class="tuft near" d={tuft}/>
      if i % 2 == 0 { <circle class="flower" cy="-9" r="1.8"/> }
    </g>
  }
}

// A barn's wall, whose corner is at x = 0.
view Barn() {
  <rect class="wall" y="-220" width="460" height="242"/>
  for plank in 1..23 { <path class="plank" d="M {plank * 20} -220 V 0"/> }
  <rect class="footing" x="-2" y="-6" width="462" height="34"/>
  <rect class="trim" y="-220" width="9" height="214"/>
  <rect class="window" x="46" y="-166" width="50" height="42"/>
  <path class="window" d="M 71 -166 v 42 M 46 -145 h 50"/>
  <path class="door" d="M 180 -8 v -142 h 110 v 142 Z l 110 -142 M 290 -8 l -110 -142"/>
}
