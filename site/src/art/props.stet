// The animals and the apparatus, each standing on the origin.

pub view Elephant() {
  <path
    d="M-66 -86 q-16 14 -12 38"
    fill="none"
    stroke="#7f869e"
    stroke-width="5"
    stroke-linecap="round"
  />
  <path d="M-34 -50 h24 V0 h-24Z M14 -50 h24 V0 H14Z" fill="#7f869e"/>
  <path d="M-62 -70 h27 V0 h-27Z M30 -70 h27 V0 H30Z" fill="#9aa1b8"/>
  <ellipse cy="-80" rx="68" ry="50" fill="#9aa1b8"/>
  <path
    d="M-38 -122 Q-4 -138 28 -126 V-80 Q-5 -62 -38 -80Z"
    fill="#c9302c"
    stroke="#e9b44c"
    stroke-width="4"
  />
  <path
    d="M86 -92 C122 -84 116 -124 120 -142"
    fill="none"
    stroke="#9aa1b8"
    stroke-width="17"
    stroke-linecap="round"
  />
  <circle cx="66" cy="-104" r="35" fill="#9aa1b8"/>
  <ellipse cx="44" cy="-100" rx="21" ry="31" fill="#7f869e"/>
  <circle cx="80" cy="-110" r="3.5" fill="#2b2233"/>
  <path
    d="M84 -82 q8 12 20 8"
    fill="none"
    stroke="#fffaf2"
    stroke-width="5"
    stroke-linecap="round"
  />
  <path d="M56 -136 q2 -12 12 -12 t12 14Z" fill="#e9b44c"/>
}

pub view TopHat() {
  <path d="M-15 -2 L-17 -32 L-2 -29 L4 -34 L17 -32 L15 -2Z" fill="#2b2233" stroke="#8d84a8"/>
  <path d="M-15.5 -11 h31 v6 h-31Z" fill="#e9b44c"/>
  <rect x="-25" y="-5" width="50" height="5" rx="2.5" fill="#2b2233" stroke="#8d84a8"/>
}

pub view Goose() {
  <path
    d="M-6 -24 V-2 h10 M8 -24 V-2 h10"
    fill="none"
    stroke="#f08a3c"
    stroke-width="4"
    stroke-linecap="round"
  />
  <path
    d="M-44 -58 Q-10 -56 16 -58 Q40 -52 28 -30 Q16 -16 -10 -20 Q-36 -26 -44 -58"
    fill="#fffaf2"
  />
  <path
    d="M22 -48 Q26 -72 22 -90"
    fill="none"
    stroke="#fffaf2"
    stroke-width="14"
    stroke-linecap="round"
  />
  <path d="M30 -98 l20 7 -20 6Z" fill="#f08a3c"/>
  <circle cx="24" cy="-92" r="10" fill="#fffaf2"/>
  <path d="M27 -92 v0 M23 -97 l7 2" stroke="#2b2233" stroke-width="2.5" stroke-linecap="round"/>
  <g transform="translate(22 -100) scale(0.55)"><TopHat/></g>
}

pub view Teeterboard(tilt: Int) {
  <path d="M-24 0 L0 -36 L24 0Z" fill="#2f62b3"/>
  <g transform="translate(0 -38) rotate({tilt})">
    <path d="M-104 0 H104" stroke="#fff4e0" stroke-width="9"/>
    <path d="M-104 0 H104" stroke="#c9302c" stroke-width="9" stroke-dasharray="16"/>
  </g>
}
