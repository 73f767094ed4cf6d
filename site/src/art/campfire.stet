// Your fire, with whoever you've asked over.
import ../rules/cast { Performer }
import ./figures { Figure }

pub view Campfire(guests: [Performer]) {
  <svg viewBox="0 0 600 190" aria-hidden="true">
    <rect width="600" height="190" fill="#231e42"/>
    for star in 0..30 {
      <circle cx={star * 173 % 600} cy={star * star * 37 % 90 + 6} r="1" fill="#fff6d6"/>
    }
    <path d="M0 140 Q300 120 600 140 V190 H0Z" fill="#33284a"/>
    <Wagon/>
    for radius in [150, 100, 56] {
      <circle cx="310" cy="150" r={radius} fill="#ffb347" opacity="0.09"/>
    }
    <g transform="translate(218 174) scale(0.85)">
      <Figure who={:ringmaster} mood={if guests.is_empty() { :calm } else { :glad }}/>
    </g>
    for seat in 0..2 {
      <g transform="translate({402 + seat * 92} 174) scale(-0.85 0.85)">
        if guests.get(seat) is some(guest) {
          <Figure who={:performer(guest)} mood={:glad}/>
        } else {
          <path
            d="M-18 -34 H18 M-11 -34 L-16 0 M11 -34 L16 0"
            stroke="#8d6a48"
            stroke-width="7"
            stroke-linecap="round"
          />
        }
      </g>
    }
    <g transform="translate(310 170)">
      <g class="flame">
        <path
          d="M0 -66 C8 -44 30 -36 22 -10 Q0 8 -22 -10 C-28 -26 -16 -34 -14 -46 Q-8 -40 -6 -36 Q-8 -54 0 -66"
          fill="#f08a3c"
        />
        <path d="M0 -38 C16 -20 14 -4 0 -2 C-14 -4 -12 -20 0 -38" fill="#ffd873"/>
      </g>
      <path
        d="M-28 4 L28 -6 M-28 -6 L28 4"
        stroke="#6b4630"
        stroke-width="8"
        stroke-linecap="round"
      />
    </g>
  </svg>
}

view Wagon() {
  <rect x="22" y="66" width="134" height="68" fill="#7a2530"/>
  <path d="M12 70 Q89 34 166 70Z" fill="#a87f34"/>
  <path d="M44 108 V92 a12 12 0 0 1 24 0 v16Z M108 108 V92 a12 12 0 0 1 24 0 v16Z" fill="#ffd873"/>
  for x in [50, 128] {
    <circle cx={x} cy="138" r="17" fill="#231e42" stroke="#a87f34" stroke-width="4"/>
  }
}
