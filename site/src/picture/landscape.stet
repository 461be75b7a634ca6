// All that stands behind the palms: the sky, the desert, the garden wall and the spring.
import ./layout { height, width }

pub view Sky() {
  <defs>
    <linearGradient id="sky" x1="0" y1="0" x2="0" y2="1">
      <stop offset="0" class="zenith"/>
      <stop offset="1" class="horizon"/>
    </linearGradient>
  </defs>
  <rect width={width} height="170" fill="url(#sky)"/>
  <g class="stars">
    for i in 0..60 {
      <circle cx={i * 373 % 1000} cy={i * i * 17 % 130} r={0.6 + F64(i % 3) * 0.4}/>
    }
  </g>
  <g class="sun">
    <circle r="62" opacity="0.14"/>
    <circle r="42" opacity="0.22"/>
    <circle r="26"/>
  </g>
  <path
    class="birds"
    d="M600 58q6 -6 11 0q5 -6 11 0M634 44q5 -5 9 0q4 -5 9 0M578 40q4 -4 7 0q3 -4 7 0"
  />
}

pub view Desert() {
  <path
    class="mountains"
    d="M0 128l52 -22l46 8l38 -26h62l30 24l70 14l64 -12l58 20l96 6l70 -18l44 -26h78l26 20l70 8l52 -22l58 4l40 22l46 -8V200H0Z"
  />
  <path class="far-dunes" d="M0 160Q110 138 240 154T500 152T760 156T1000 148V260H0Z"/>
  <path class="near-dunes" d="M0 204Q160 178 340 198T680 196T1000 190V300H0Z"/>
}

pub view Yard() {
  <rect class="soil" y="268" width={width} height={height - 268.0}/>
  <path class="wall" d="M0 244H1000V272H0Z"/>
  <path class="wall-top" d="M0 244H1000"/>
  <path class="cast" d="M0 272H1000v7H0Z"/>
  <House/>
  <g class="tufts">
    for i in 0..46 {
      <path d="M{i * 419 % 990} {296 + i * i * 37 % 438}l-3 -5m3 5v-7m0 7l3 -5"/>
    }
  </g>
}

view House() {
  <g transform="translate(14 274)">
    <path class="wall" d="M0 0l3 -92l7 -9l4 9h22l4 -9l7 9l1 30h56l2 62Z"/>
    <path class="cast" d="M36 -92l4 -9l7 9l3 92h-12Z"/>
    <path class="beams" d="M7 -80h36M54 -53h46"/>
    <path class="door" d="M66 0v-26a10 10 0 0 1 20 0v26Z"/>
    <path class="window" d="M17 -50v-12a5 5 0 0 1 10 0v12ZM17 -20v-10a5 5 0 0 1 10 0v10Z"/>
  </g>
}

// The pool is as wide as the spring is strong.
pub view Spring(flow: Int) {
  live fullness = 0.5 + F64(flow) / 44.0

  <g transform="translate(72 471)">
    <ellipse class="bank" rx="68" ry="33"/>
    <g class="pool" style.scale="{@fullness}">
      <ellipse class="water" rx="62" ry="28"/>
      <ellipse class="ripple" cx="-10" cy="-4" rx="30" ry="12"/>
      <ellipse class="ripple late" cx="-10" cy="-4" rx="30" ry="12"/>
    </g>
    <path class="rock" d="M-72 -4l2 -30l18 -16l24 6l12 22l-14 10Z"/>
    <path class="rock pale" d="M-34 -18l8 -18l20 -2l12 14l-16 8Z"/>
    <path class="trickle" d="M-34 -26q10 2 12 20"/>
    <path
      class="reeds"
      d="M-48 24q-2 -16 -9 -24M-44 26v-30M-40 27q2 -14 8 -22M34 -18q0 -14 -4 -22M38 -17q2 -12 7 -18"
    />
  </g>
}
