// A wheat plant, for use inside an <svg> whose units are centimeters and whose ground is at y = 0.
pub view Stalk(x: Int, height: Int, lean: Int = 0) {
  live neck = 24 - height

  <g class="stalk" transform="translate({x} 0) rotate({lean})">
    <path class="stem" d="M0 0 V{@neck}"/>
    <path
      class="leaf"
      d="M0 {-height / 4} q-4 -16 -15 -19 q9 7 15 25 M0 {-height / 2} q5 -15 15 -15 q-10 5 -15 20"
    />
    for grain in 0..5 {
      y = @neck - 4 * grain
      <path class="grain" d="M0 {y} q-6 -1 -5 -7 q5 1 5 7 q6 -1 5 -7 q-5 1 -5 7"/>
    }
    <path class="grain" d="M0 {@neck - 17} q-3 -3 0 -7 q3 4 0 7"/>
  </g>
}
