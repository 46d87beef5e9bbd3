// A rock on its way, and the splash that it makes.
import ./camera { Point }
import ./motion { Missile }
import ./stones { Lump }

pub view Thrown(missile: Missile) {
  <g
    class="thrown"
    class.submerged={missile.is_submerged}
    transform="translate({missile.at.svg()})"
  >
    if missile.is_submerged {
      <ellipse class="wake" rx="36" ry="19"/>
      <Lump rock={missile.rock} marks={2}/>
    } else {
      <g transform="scale(0.8) rotate({missile.spin} 0 -12)">
        <Lump rock={missile.rock} marks={missile.rock.height}/>
      </g>
    }
  </g>
}

// Where each drop of spray is at its highest.
const spray = [(-46, -26), (-30, -52), (-12, -68), (8, -60), (27, -56), (45, -30), (0, -38)]

pub view Ripples(at: Point) {
  <g class="splash" transform="translate({at.svg()})">
    for ring in 0..3 {
      <ellipse class="ripple" rx="90" ry="50" style.animation-delay="{ring * 170}ms"/>
    }
    for i, (x, y) in spray key i { <circle class="drop" cx={x} cy={y} r={4 + i % 3}/> }
  </g>
}
