// A sulphur-crested cockatoo, drawn with the origin between its feet.
import ./pose { Pose }

const hip_y = -48.0
const head_y = -206.0

pub view Cockatoo(pose: Pose) {
  // Seen from the side in a twirl, the bird is at its narrowest.
  live width = 0.6 + 0.4 * (1.0 - 2.0 * pose.turn).abs()
  live trunk = "{shift(pose.body_x, pose.body_y)} rotate({pose.lean.to_fixed(1)} 0 {hip_y})"

  <g class="cockatoo" transform="scale({@width.to_fixed(2)} 1)">
    <g transform={@trunk}><Tail/></g>
    <Leg
      hip_x={pose.body_x - 22.0}
      drop={pose.body_y}
      x={pose.left_foot_x - 28.0}
      y={pose.left_foot_y}
    />
    <Leg
      hip_x={pose.body_x + 22.0}
      drop={pose.body_y}
      x={pose.right_foot_x + 28.0}
      y={pose.right_foot_y}
    />
    <g transform={@trunk}>
      <Wing side={-1.0} spread={pose.left_wing}/>
      <Wing side={1.0} spread={pose.right_wing}/>
      <path
        class="neck"
        d="M0 -140 L{pose.head_x.to_fixed(1)} {(head_y + pose.head_y + 8.0).to_fixed(1)}"
      />
      <path
        class="belly"
        d="M0 -190 C46 -190 64 -146 61 -104 C58 -58 32 -26 0 -26 C-32 -26 -58 -58 -61 -104 C-64 -146 -46 -190 0 -190Z"
      />
      <path
        class="shade"
        d="M-61 -104 C-58 -58 -32 -26 0 -26 C20 -26 37 -38 48 -58 C10 -26 -46 -50 -61 -104Z"
      />
      <path
        class="down"
        d="M-22 -122 q9 11 18 0 m8 0 q9 11 18 0 m-31 20 q9 11 18 0 m8 0 q9 11 18 0 m-31 20 q9 11 18 0"
      />
      <Head pose={pose}/>
    </g>
    <Foot x={pose.left_foot_x - 28.0} y={pose.left_foot_y} flex={-pose.left_foot_y}/>
    <Foot x={pose.right_foot_x + 28.0} y={pose.right_foot_y} flex={pose.right_foot_y}/>
  </g>
}

view Tail() {
  for angle in [62, 50, 38] {
    <g transform="translate(-8 -72) rotate({angle})">
      <path class="lining" d={feather(122.0, 15.0)}/>
      <path class="plume" d={feather(102.0, 15.0)}/>
    </g>
  }
}

view Leg(hip_x: F64, drop: F64, x: F64, y: F64) {
  <path
    class="leg"
    d="M{hip_x.to_fixed(1)} {(hip_y + drop).to_fixed(1)} L{x.to_fixed(1)} {(y - 8.0).to_fixed(1)}"
  />
}

view Foot(x: F64, y: F64, flex: F64) {
  <path
    class="foot"
    transform="{shift(x, y - 8.0)} {spin(flex)}"
    d="M0 0 Q-15 2 -15 16 M0 0 V20 M0 0 Q15 2 15 16"
  />
}

// The feathers lie on each other when the wing is folded, and fan out as it opens.
view Wing(side: F64, spread: F64) {
  <g class="wing" transform="scale({side} 1) translate(42 -160)">
    for index in 0..8 {
      outer = F64(index) / 7.0
      length = 104.0 + outer * (22.0 + 64.0 * spread * outer)
      <g transform={spin(-6.0 - 5.0 * outer - spread * (22.0 + 96.0 * outer))}>
        <path class="plume" d={feather(length, 18.0)}/>
        <path
          class="flush"
          d={feather(length * 0.74, 14.0)}
          opacity={min(1.0, 2.0 * spread).to_fixed(2)}
        />
      </g>
    }
    <path class="plume" transform={spin(-15.0 - 112.0 * spread)} d={feather(88.0, 23.0)}/>
  </g>
}

view Head(pose: Pose) {
  // At rest the bird looks a little to the right, which shows off its beak.
  live look = (pose.look + 0.4).clamp(-1.0, 1.0)

  <g class="head" transform="{shift(pose.head_x, head_y + pose.head_y)} {spin(pose.tilt)}">
    <Crest lift={pose.crest} bend={pose.crest_bend} look={@look}/>
    <path class="shade" d="M-46 24 Q0 84 46 24Z"/>
    <path
      class="skull"
      d="M0 -52 C34 -52 53 -26 54 4 l5 12 l-8 0 l2 12 l-9 -2 C34 42 18 48 0 48 C-18 48 -34 42 -44 26 l-9 2 l2 -12 l-8 0 l5 -12 C-53 -26 -34 -52 0 -52Z"
    />
    if pose.turn < 0.6 {
      for side in [-1, 1] {
        <Eye
          x={(27.0 * F64(side) + 19.0 * @look).clamp(-38.0, 38.0)}
          look={@look}
          is_shut={pose.eyelids > 0.7}
        />
      }
      <Beak look={@look} gape={pose.beak.clamp(0.0, 1.0)}/>
    }
  </g>
}

// The crest lies back along the head when it's down, and its tips curl toward the beak.
view Crest(lift: F64, bend: F64, look: F64) {
  live facing = (look * 3.0).clamp(-1.0, 1.0)

  <g class="crest" transform="translate(0 -30)">
    for index in 0..7 {
      front = F64(index) / 6.0
      angle = @facing * (-92.0 + 30.0 * front + lift * (14.0 + 78.0 * front)) + bend * (0.5 + front)
      size = 0.78 + 0.2 * lift + 0.7 * front * (1.0 - front)
      curl = if @facing < 0.0 { -size } else { size }
      <path
        class.pale={index % 2 == 0}
        transform="{spin(angle)} scale({curl.to_fixed(2)} {size.to_fixed(2)})"
        d="M-7 0 C-26 -40 -22 -78 16 -96 C0 -72 4 -40 9 0Z"
      />
    }
  </g>
}

view Eye(x: F64, look: F64, is_shut: Bool) {
  <g transform={shift(x, -10.0)}>
    <ellipse class="cheek" cx={(-6.0 * look).to_fixed(1)} cy="23" rx="12" ry="9"/>
    if is_shut {
      <path class="eyelid" d="M-9 0 Q0 9 9 0"/>
    } else {
      <circle class="eye-ring" r="12"/>
      <circle class="eye" r="8.5"/>
      <circle class="glint" cx="-2.5" cy="-3" r="2.8"/>
    }
  </g>
}

// The beak bulges toward the side that the bird is looking at, and its tip hooks back.
view Beak(look: F64, gape: F64) {
  live tip = (12.0 * look).to_fixed(1)
  live left = (-19.0 + if look < 0.0 { 22.0 * look } else { 14.0 * look }).to_fixed(1)
  live right = (19.0 + if look > 0.0 { 22.0 * look } else { 14.0 * look }).to_fixed(1)

  <g transform={shift(28.0 * look, 0.0)}>
    <path
      class="jaw"
      d="M-15 8 Q-17 {(34.0 + 16.0 * gape).to_fixed(1)} 0 {(34.0 + 16.0 * gape).to_fixed(1)} T15 8Z"
    />
    <ellipse class="tongue" cy="28" rx="10" ry={(15.0 * gape).to_fixed(1)}/>
    <path
      class="beak"
      d="M-15 6 Q-13 -8 0 -8 C{@right} -10 {@right} 20 {@tip} {(42.0 - 10.0 * gape).to_fixed(1)} C{@left} 20 {@left} -10 0 -8 Q13 -8 15 6 Q0 30 -15 6Z"
    />
    <ellipse class="beak" cy="6" rx="15" ry="14"/>
    <path class="shine" d="M-6 2 Q-2 -3 4 -2"/>
  </g>
}

// A feather that hangs from the origin.
fn feather(length: F64, half_width: F64) -> Text {
  (tip, widest) = (length.to_fixed(0), (length * 0.8).to_fixed(0))
  "M0 -8 C{half_width} -4 {half_width * 1.5} {widest} 0 {tip} C{-half_width * 1.5} {widest} {-half_width} -4 0 -8Z"
}

fn shift(x: F64, y: F64) -> Text { "translate({x.to_fixed(1)} {y.to_fixed(1)})" }

fn spin(degrees: F64) -> Text { "rotate({degrees.to_fixed(1)})" }
