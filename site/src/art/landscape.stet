// The country round each town, with the big top pitched in it. The colors are in landscape.css.
import ../story/towns { Town }
import ./landmarks { Landmark }
import ./props { Elephant }

pub view Landscape(town: Town, is_night: Bool) {
  <g class="land town-{town.name}" class.night={is_night}>
    <defs>
      <linearGradient id="sky" x2="0" y2="1">
        <stop class="zenith" offset="0"/>
        <stop class="horizon" offset="1"/>
      </linearGradient>
      <radialGradient id="lamplight">
        <stop offset="0.3" stop-color="#ffc75e" stop-opacity="0.5"/>
        <stop offset="1" stop-color="#ffc75e" stop-opacity="0"/>
      </radialGradient>
    </defs>
    <rect width="800" height="280" fill="url(#sky)"/>
    if is_night { <NightSky/> } else { <DaySky/> }
    <g class="country">
      <path class="far" d="M0 205 Q110 150 250 200 T520 190 T800 175 V290 H0Z"/>
      <Landmark town={town}/>
      <path class="near" d="M0 240 Q200 222 400 246 T800 250 V460 H0Z"/>
      <g transform="translate(208 256) scale(0.36)"><Elephant/></g>
      <g transform="translate(352 258)"><BigTop/></g>
      <path class="front" d="M0 372 Q400 340 800 372 V460 H0Z"/>
    </g>
    if is_night {
      <ellipse cx="400" cy="380" rx="520" ry="130" fill="url(#lamplight)"/>
    }
    <Bunting/>
  </g>
}

view DaySky() {
  <circle cx="505" cy="92" r="34" fill="#fff6d6" opacity="0.85"/>
  for (x, y) in [(215, 96), (560, 112), (715, 70)] key x {
    <path
      class="cloud"
      d="M{x - 46} {y} a14 14 0 0 1 20 -14 a22 22 0 0 1 42 -4 a17 17 0 0 1 28 18Z"
    />
  }
}

view NightSky() {
  for star in 0..46 {
    <circle
      cx={star * 173 % 800}
      cy={star * star * 37 % 170 + 12}
      r={1 + star % 3 / 2}
      fill="#fff6d6"
      opacity="0.8"
    />
  }
  <path d="M515 62 a30 30 0 1 0 20 48 a27 27 0 0 1 -20 -48" fill="#fff6d6"/>
}

view BigTop() {
  <path d="M0 -112 V-142" stroke="#2b2233" stroke-width="2"/>
  <path d="M0 -142 l26 7 -26 8Z" fill="#e9b44c"/>
  <path d="M-92 -48 H92 L98 0 H-98Z" fill="#fff4e0"/>
  <path d="M-86 -24 H94" stroke="#c9302c" stroke-width="48" stroke-dasharray="13 13.5"/>
  <path d="M0 -44 Q-6 -14 -24 0 H24 Q6 -14 0 -44" fill="#3a2438"/>
  for panel in 0..8 {
    left = panel * 26 - 104
    <path
      d="M0 -116 Q{left * 4 / 10} -70 {left} -50 a13 9 0 0 0 26 0 Q{(left + 26) * 4 / 10} -70 0 -116"
      fill={if panel % 2 == 0 { "#c9302c" } else { "#fff4e0" }}
    />
  }
}

view Bunting() {
  <path d="M0 4 Q200 60 400 4 Q600 60 800 4" fill="none" stroke="#fffaf2" stroke-width="1.5"/>
  for flag in 0..20 {
    x = flag * 40 + 20
    sag = 4 + (x % 400) * (400 - x % 400) * 7 / 10_000
    <path class="pennant pennant-{flag % 3}" d="M{x - 10} {sag} h20 l-10 21Z"/>
  }
}
