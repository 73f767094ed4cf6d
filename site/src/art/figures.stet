// Everyone at full length, standing on the origin with one hand raised to hold balloons.
import ../rules/powers { Holder }
import ./faces { Head, Mood }

// Where the raised hand is.
pub const hand_x = 36
pub const hand_y = -100

pub view Figure(who: Holder, mood: Mood) {
  match who {
    :ringmaster => <Ringmaster/>
    :performer(:zofia) => <Zofia/>
    :performer(:bruno) => <Bruno/>
    :performer(:odile) => <Odile/>
    :performer(:pim) => <Pim/>
    :performer(:renata) => <Renata/>
    :performer(:kit) => <Kit/>
  }
  <g transform="translate(0 -114)"><Head who={who} mood={mood}/></g>
}

view Limbs(d: Str, color: Literal, width: Int) {
  <path
    d={d}
    fill="none"
    stroke={color}
    stroke-width={width}
    stroke-linecap="round"
    stroke-linejoin="round"
  />
}

view Arms(sleeve: Literal, skin: Literal, width: Int) {
  <Limbs
    d="M10 -88 Q32 -74 {hand_x} {hand_y + 4} M-10 -88 Q-30 -78 -29 -60"
    color={sleeve}
    width={width}
  />
  <circle cx={hand_x} cy={hand_y} r={width / 2 + 1} fill={skin}/>
  <circle cx="-29" cy="-56" r={width / 2 + 1} fill={skin}/>
}

view Ringmaster() {
  <path d="M-20 -60 L-25 -22 L-8 -44 H8 L25 -22 L20 -60Z" fill="#96231f"/>
  <Limbs d="M-8 -50 V-6 h-6 M8 -50 L11 -24" color="#2b2233" width={12}/>
  <Limbs d="M11 -22 L12 -8 h9" color="#fffaf2" width={16}/>
  <Limbs d="M-36 0 V-54 q0 -7 8 -5" color="#6b4630" width={4}/>
  <Arms sleeve="#c9302c" skin="#fffaf2" width={10}/>
  <path d="M-16 -96 H16 Q28 -66 20 -46 H-20 Q-28 -66 -16 -96" fill="#c9302c"/>
  <path d="M-7 -96 H7 L10 -48 H-10Z" fill="#e9b44c"/>
  <path d="M0 -80 v0 M0 -70 v0 M0 -60 v0" stroke="#96231f" stroke-width="4" stroke-linecap="round"/>
  <path d="M-9 -96 L9 -87 V-96 L-9 -87Z" fill="#2b2233"/>
}

view Zofia() {
  <Limbs d="M-4 -52 L-2 -4 M5 -52 L20 -34 L3 -26" color="#f3cdb0" width={8}/>
  <Limbs d="M-2 -8 v5" color="#f7a8b8" width={8}/>
  <Arms sleeve="#f3cdb0" skin="#f3cdb0" width={7}/>
  <path d="M-13 -94 H13 L8 -68 L12 -54 H-12 L-8 -68Z" fill="#1f9e95"/>
  <path d="M-9 -66 H9 L27 -50 l-9 0 -4 5 -7 -3 -7 4 -7 -4 -7 3 -4 -5 -9 0Z" fill="#f7a8b8"/>
  <path
    d="M-6 -86 v0 M5 -83 v0 M-1 -76 v0"
    stroke="#ffd873"
    stroke-width="3.5"
    stroke-linecap="round"
  />
}

view Bruno() {
  <Limbs d="M-11 -42 L-14 -10 M11 -42 L14 -10" color="#a96f48" width={16}/>
  <Limbs d="M-14 -12 v6 h-5 M14 -12 v6 h5" color="#2b2233" width={13}/>
  <Limbs
    d="M20 -86 Q48 -66 {hand_x + 1} {hand_y} M-20 -86 Q-42 -78 -37 -52"
    color="#a96f48"
    width={16}
  />
  <circle cx="-37" cy="-30" r="13" fill="#3d3a4a"/>
  <Limbs d="M-44 -38 v-9 h14 v9" color="#3d3a4a" width={4}/>
  <path d="M-29 -92 Q0 -104 29 -92 L20 -48 H-20Z" fill="#a96f48"/>
  <path d="M-21 -96 h7 Q0 -76 14 -96 h7 L25 -72 L21 -34 H-21 L-25 -72Z" fill="#fffaf2"/>
  <path d="M-24 -76 h48 M-24 -65 h48 M-21 -38 h42" stroke="#d8582f" stroke-width="6"/>
  <path d="M-23 -51 h46" stroke="#2b2233" stroke-width="9"/>
  <circle cy="-51" r="6" fill="#e9b44c"/>
}

view Odile() {
  <path d="M-13 -96 H13 L29 0 H-29Z" fill="#55307a"/>
  <path d="M-27 -9 h54" stroke="#e9b44c" stroke-width="3" stroke-dasharray="4 3"/>
  <path d="M6 -44 a9 9 0 1 0 6 14 a8 8 0 0 1 -6 -14" fill="#ffd873"/>
  <Arms sleeve="#7a4a9e" skin="#dfb08a" width={10}/>
  <path d="M-18 -94 H18 L22 -80 L0 -60 L-22 -80Z" fill="#c9538a"/>
  <circle cx="-31" cy="-68" r="10" fill="#cfeef5" stroke="#fff" stroke-width="1.5"/>
}

view Pim() {
  <ellipse cx="-18" cy="-5" rx="17" ry="6" fill="#d8382f"/>
  <ellipse cx="18" cy="-5" rx="17" ry="6" fill="#d8382f"/>
  <Arms sleeve="#ffd873" skin="#fffaf2" width={11}/>
  <path
    d="M-13 -94 H13 C40 -50 30 -26 16 -9 H5 L0 -30 L-5 -9 H-16 C-30 -26 -40 -50 -13 -94"
    fill="#3f74c4"
  />
  <path d="M0 -76 v0 M0 -62 v0 M0 -48 v0" stroke="#ffd873" stroke-width="9" stroke-linecap="round"/>
  <path
    d="M-18 -52 v0 M17 -56 v0 M-15 -30 v0 M17 -33 v0"
    stroke="#9cc0ee"
    stroke-width="7"
    stroke-linecap="round"
  />
  <path
    d="M-18 -95 v0 M-9 -91 v0 M0 -90 v0 M9 -91 v0 M18 -95 v0"
    stroke="#fffaf2"
    stroke-width="13"
    stroke-linecap="round"
  />
}

view Renata() {
  <Limbs d="M-6 -54 L-7 -28 M6 -54 L9 -28" color="#fffaf2" width={12}/>
  <Limbs d="M-7 -26 V-5 h-5 M9 -26 L10 -5 h5" color="#2b2233" width={10}/>
  <Limbs d="M-29 -56 L-40 -20" color="#2b2233" width={2}/>
  <Arms sleeve="#27795a" skin="#fffaf2" width={8}/>
  <path d="M-15 -95 H15 L9 -68 L19 -48 H-19 L-9 -68Z" fill="#27795a"/>
  <path
    d="M-8 -86 h16 M-7 -79 h14 M-5 -72 h10"
    stroke="#e9b44c"
    stroke-width="2.5"
    stroke-linecap="round"
  />
}

view Kit() {
  <path d="M-12 -95 H12 L20 -38 Q-8 -28 -36 -40Z" fill="#c9302c"/>
  <Limbs d="M-7 -50 L-12 -12 M7 -50 L12 -12" color="#f0b429" width={12}/>
  <Limbs d="M-12 -12 v7 h-4 M12 -12 v7 h4" color="#6b4630" width={11}/>
  <Arms sleeve="#f0b429" skin="#6b4630" width={9}/>
  <rect x="-15" y="-96" width="30" height="52" rx="8" fill="#f0b429"/>
  <path d="M2 -89 l-9 15 h6 l-3 12 11 -17 h-6Z" fill="#2f4f96"/>
  <path d="M-15 -55 h30" stroke="#6b4630" stroke-width="5"/>
}
