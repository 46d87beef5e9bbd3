// The family. Each is drawn with their feet at the origin, facing right.
import ../rules/family { Walker }
import ./camera { Point }

// `spread` is how far apart the legs are, from 0 to 1, and `arms` is in degrees up from hanging.
pub data Pose {
  at: Point,
  hop: F64 = 0.0,
  spread: F64 = 0.0,
  arms: F64 = 12.0,
  faces_left: Bool = false,
}

// The lengths of the legs and of the body.
table build(walker: Walker) -> (F64, F64) {
  :pip   => (11.0, 20.0)
  :gran  => (17.0, 28.0)
  :mom   => (30.0, 27.0)
  :uncle => (46.0, 29.0)
}

pub view Figure(walker: Walker, pose: Pose) {
  (legs, body) = build(walker)
  swing = 6.0 + pose.spread * 58.0
  hips = legs * swing.to_radians().cos() + pose.hop

  <g class="figure {walker.name}" transform="translate({pose.at.svg()})">
    <ellipse class="shadow" rx="15" ry="5"/>
    <g transform="translate(0 {-hips}) scale({if pose.faces_left { -1 } else { 1 }} 1)">
      <Leg length={legs} x={-3.0} angle={swing}/>
      <Leg length={legs} x={3.0} angle={-swing}/>
      <Arm body={body} x={-6.0} angle={pose.arms}/>
      <Body walker={walker} length={body}/>
      <Arm body={body} x={6.0} angle={-pose.arms}/>
      <g transform="translate(1 {-body - 8.0})"><Head walker={walker}/></g>
    </g>
  </g>
}

pub view Portrait(walker: Walker) {
  <svg class="portrait {walker.name}" viewBox="-18 -20 36 36" aria-hidden="true">
    <circle class="halo" cy="-2" r="18"/>
    <Head walker={walker}/>
  </svg>
}

view Leg(length: F64, x: F64, angle: F64) {
  <g transform="translate({x} 0) rotate({angle})">
    <path class="leg" d="M0 0V{length - 3.0}"/>
    <path class="boot" d="M0 {length - 7.0}V{length - 2.0}h4"/>
  </g>
}

view Arm(body: F64, x: F64, angle: F64) {
  <g transform="translate({x} {5.0 - body}) rotate({angle})">
    <circle class="skin" cy={body * 0.78} r="3"/>
    <path class="sleeve" d="M0 0V{body * 0.64}"/>
  </g>
}

view Body(walker: Walker, length: F64) {
  hem = if walker is :pip | :gran { 13.0 } else { 9.0 }

  <path
    class="coat"
    d="M{-hem} 2L-8 {6.0 - length}Q0 {-6.0 - length} 8 {6.0 - length}L{hem} 2Q0 6 {-hem} 2Z"
  />
  match walker {
    :pip => <path class="buttons" d="M2-11v.1M2-6v.1M2-1v.1"/>
    :gran => <path class="trim" d="M-10-23Q0-33 10-23L1-12Z"/>
    :mom => <path class="stripes" d="M-7-25Q0-21 7-25M4-23v10"/>
    :uncle => <path class="stripes" d="M-7-19H7M-7-12H7M-7-5H7"/>
  }
}

view Head(walker: Walker) {
  match walker {
    :gran => <circle class="hair" cx="-6" cy="-11" r="5"/>
    :mom => <path class="hair" d="M-5-8Q-19-9-16 9Q-8 6-8-1Z"/>
    else => {}
  }
  <circle class="skin" r="9.5"/>
  <circle class="cheek" cx="-1" cy="4" r="2"/>
  match walker {
    :pip => <path class="coat" d="M-14 2L-9-5Q-8-13 0-13Q8-13 9-6L13-3Q-2-6-14 2Z"/>
    :gran => {
      <path class="hair" d="M-9 4Q-13-11 1-11Q8-10 9-4Q0-7-4-2Z"/>
      <path class="glasses" d="M-1 .5a2.6 2.6 0 1 0 0-.1M4.4.5a2.6 2.6 0 1 0 0-.1"/>
    }
    :mom => <path class="hair" d="M-9 5Q-13-11 1-11Q10-10 10-2Q4-4 2-7Q-1-2-5-2Z"/>
    :uncle => {
      <path class="hair" d="M-9-3Q-10 13 2 13Q10 12 9 3Q2 2-1 6Q-5 4-6-3Z"/>
      <path class="trim" d="M-10-3Q-10-13 1-12Q8-11 15-4Z"/>
    }
  }
  <path class="face" d="M1.6 0v1M7 0v1M2.5 5.2q2 1.4 3.6-.2"/>
}
