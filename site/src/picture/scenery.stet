// A gum tree at sunset, with the origin where the bird stands. It's drawn much wider than the
// stage's viewBox, so that it fills a stage of any shape.

pub view Scenery() {
  <defs>
    <linearGradient id="sky" gradientUnits="userSpaceOnUse" x1="0" y1="-440" x2="0" y2="60">
      <stop offset="0" stop-color="#272057"/>
      <stop offset="0.45" stop-color="#71357c"/>
      <stop offset="0.8" stop-color="#d95f73"/>
      <stop offset="1" stop-color="#f9a267"/>
    </linearGradient>
    <linearGradient id="sun" x1="0" y1="0" x2="0" y2="1">
      <stop offset="0" stop-color="#ee5f6b"/>
      <stop offset="1" stop-color="#ffb765"/>
    </linearGradient>
  </defs>
  <rect x="-1500" y="-1000" width="3000" height="1500" fill="url(#sky)"/>
  for star in 0..60 {
    <circle
      class="star"
      cx={star * 397 % 1400 - 700}
      cy={star * star * 31 % 190 - 420}
      r={0.8 + 0.4 * F64(star % 3)}
    />
  }
  <circle class="halo" cy="-105" r="235"/>
  <circle class="halo" cy="-105" r="200"/>
  <circle cy="-105" r="168" fill="url(#sun)"/>
  <path
    class="far-hills"
    d="M-1500 0 Q-900 -90 -620 -30 Q-480 -110 -330 -55 T0 14 Q160 14 290 -35 T560 -40 Q900 -90 1500 0 V500 H-1500Z"
  />
  <path class="near-hills" d="M-1500 40 Q-700 -10 -420 36 T0 56 T420 30 T1500 40 V500 H-1500Z"/>
  <Branch/>
}

view Branch() {
  <Sprig x={-300} y={8} angle={165}/>
  <Sprig x={-400} y={22} angle={135}/>
  <Sprig x={300} y={2} angle={-140}/>
  <Sprig x={380} y={-12} angle={-75}/>
  <path
    class="bark"
    d="M-1500 90 Q-600 50 -330 8 Q-220 -2 0 0 T300 -4 Q350 -8 390 -20 Q360 8 300 17 Q200 30 0 28 T-320 42 Q-600 90 -1500 160Z"
  />
  <path class="grain" d="M-300 20 q60 -9 120 -8 M-130 19 h70 M70 12 h80 M190 17 q40 -1 80 -8"/>
}

// A twig of gum leaves and blossom, which hangs straight down if its angle is 0.
view Sprig(x: Int, y: Int, angle: Int) {
  <g transform="translate({x} {y}) rotate({angle})">
    <path class="twig" d="M0 0 V120"/>
    for leaf in 0..7 {
      side = if leaf % 2 == 0 { 1 } else { -1 }
      <path
        class="leaf"
        class.young={leaf % 3 == 0}
        transform="translate(0 {22 + 16 * leaf}) scale({side} 1) rotate({-58 + 7 * leaf})"
        d="M0 0 C18 18 18 52 -2 82 C2 54 -12 24 0 0Z"
      />
    }
    for (across, along) in [(-9, 52), (11, 70)] key along {
      <circle class="blossom" cx={across} cy={along} r="7"/>
    }
  </g>
}
