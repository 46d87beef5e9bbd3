// Things that are only there to look at. They all keep clear of the playing area.
import ./camera { Camera, Point }
import ./places { on_bank }

// These are in columns inland, and rows down.
const tufts = [
  (1.3, 2.4), (1.9, 4.0), (1.4, 4.7), (2.7, 2.6), (1.2, -0.6), (2.9, 4.7), (1.1, 6.8), (3.5, 1.2),
  (3.8, 3.8),
]

// These are in columns across, and rows down.
const wavelets = [
  (2.6, -0.9), (5.2, -1.3), (7.6, -0.8), (10.2, -1.2), (3.8, 7.1), (6.4, 7.5), (8.6, 7.0),
  (-2.8, 0.2), (-3.2, 5.8),
]

pub view Scenery(camera: Camera) {
  for i, (across, down) in wavelets key i {
    <g transform="translate({camera.place(across, down).svg()})">
      <path
        class="wavelet"
        style.animation-delay="{i * -1300}ms"
        d="M-21 0q7 6 14 0q7 6 14 0q7 6 14 0"
      />
    </g>
  }
  for i, (inland, down) in tufts key i {
    <path
      class="tuft"
      d="M{on_bank(:shore, inland, down, camera).svg()}q-2-9-9-13m9 13q0-11 1-18m-1 18q3-9 10-12"
    />
  }
  <Lighthouse at={on_bank(:shore, if camera == :wide { 1.55 } else { 0.6 }, 0.45, camera)}/>
  <Cottage at={on_bank(:shore, if camera == :wide { 1.65 } else { 1.0 }, 6.3, camera)}/>
  <Starfish at={on_bank(:sandbank, 0.15, 0.3, camera)}/>
}

view Lighthouse(at: Point) {
  <g class="building" transform="translate({at.svg()})">
    <ellipse class="shade" cx="6" rx="28" ry="8"/>
    <path class="whitewash" d="M-17 0L-10-66H10L17 0Q0 7-17 0Z"/>
    <path
      class="red"
      d="M-15.5-14L-14-28Q0-23 14-28L15.5-14Q0-8-15.5-14ZM-12.5-42L-11-55Q0-51 11-55L12.5-42Q0-37-12.5-42Z"
    />
    <path class="lamp" d="M-7-68V-81H7V-68Z"/>
    <path class="slate" d="M-14-64V-69H14V-64Z"/>
    <path class="red" d="M-11-81L0-93L11-81Z"/>
  </g>
}

view Cottage(at: Point) {
  <g class="building" transform="translate({at.svg()})">
    <ellipse class="shade" cx="5" rx="46" ry="9"/>
    <path class="whitewash" d="M-33 0V-30H33V0ZM14-48V-62H23V-48Z"/>
    <path class="slate" d="M-39-28L-26-52H26L39-28Z"/>
    <path class="red" d="M-22 0V-21H-9V0Z"/>
    <path class="lamp" d="M2-10V-21H11V-10ZM13-10V-21H22V-10Z"/>
  </g>
}

view Starfish(at: Point) {
  <path class="starfish" d="M{at.svg()}l1-8m-1 8l9-2m-9 2l5 6m-5-6l-7 5m7-5l-8-4"/>
}

// A post with a band for each mark that the tide has yet to rise.
pub view TidePost(marks_left: Int, at: Point) {
  <g class="building" transform="translate({at.svg()})">
    <ellipse class="eddy" rx="14" ry="6"/>
    for band in 0..=marks_left {
      <rect
        class={if (marks_left - band) % 2 == 0 { "red" } else { "whitewash" }}
        x="-4"
        y={-5 * band - 5}
        width="8"
        height="5"
      />
    }
  </g>
}

pub view Gulls(camera: Camera) {
  for gull in 0..2 {
    <g class="gull" style.animation-delay="{-9000 - gull * 1700}ms">
      <path d="M{camera.width / 2.0} {26 + gull * 20}q7-9 13 0q6-9 13 0"/>
    </g>
  }
}

// It comes for whoever is cut off.
pub view Ferry(camera: Camera) {
  at = if camera == :wide { camera.place(1.3, 6.0) } else { camera.place(1.4, 5.6) }

  <g transform="translate({at.svg()})">
    <g class="building ferry">
      <ellipse class="eddy" cy="6" rx="54" ry="13"/>
      <path class="whitewash" d="M-3-20V-82Q-30-52-36-20ZM3-20V-88Q26-58 38-20Z"/>
      <path class="slate" d="M-1-12V-92H1V-12Z"/>
      <path class="red" d="M-50-18Q0-8 46-14Q42 8 26 9H-26Q-44 6-50-18Z"/>
    </g>
  </g>
}
