// Everyone's head, drawn round the origin. The same head goes on a figure and in a portrait.
import ../rules/powers { Holder }

pub table Mood | mouth: Str                              | brows: Str {
  glad         | "M-7 8 Q0 17 7 8"                       | "M-11 -7 q3 -4 7 -3 M11 -7 q-3 -4 -7 -3"
  calm         | "M-5 10 Q0 13 5 10"                     | "M-10 -7 q3 -2 6 -1 M10 -7 q-3 -2 -6 -1"
  cross        | "M-6 13 Q0 8 6 13"                      | "M-11 -9 l7 4 M11 -9 l-7 4"
  agape        | "M-3 12 a3 4 0 1 0 6 0 a3 4 0 1 0 -6 0" | "M-11 -8 q3 -4 7 -3 M11 -8 q-3 -4 -7 -3"
}

pub view Portrait(who: Holder, mood: Mood = :calm) {
  <svg class="portrait" viewBox="-32 -37 64 64" aria-hidden="true">
    <Head who={who} mood={mood}/>
  </svg>
}

pub view Head(who: Holder, mood: Mood) {
  match who {
    :ringmaster => <Ringmaster mood={mood}/>
    :performer(:zofia) => <Zofia mood={mood}/>
    :performer(:bruno) => <Bruno mood={mood}/>
    :performer(:odile) => <Odile mood={mood}/>
    :performer(:pim) => <Pim mood={mood}/>
    :performer(:renata) => <Renata mood={mood}/>
    :performer(:kit) => <Kit mood={mood}/>
  }
}

view Face(skin: Literal, mood: Mood) {
  <circle r="19" fill={skin}/>
  <circle cx="-12" cy="6" r="4" fill="#e2574c" opacity="0.3"/>
  <circle cx="12" cy="6" r="4" fill="#e2574c" opacity="0.3"/>
  <circle cx="-7" cy="-1" r="2.1" fill="#2b2233"/>
  <circle cx="7" cy="-1" r="2.1" fill="#2b2233"/>
  <path
    d="{mood.mouth} {mood.brows}"
    fill="none"
    stroke="#2b2233"
    stroke-width="1.7"
    stroke-linecap="round"
  />
}

view Ringmaster(mood: Mood) {
  <ellipse cx="-18" cy="-1" rx="7" ry="10" fill="#f4f0e8"/>
  <ellipse cx="18" cy="-1" rx="7" ry="10" fill="#f4f0e8"/>
  <Face skin="#eebf9c" mood={mood}/>
  <path d="M0 3 C-6 0 -10 8 -19 2 C-16 12 -5 11 0 7 C5 11 16 12 19 2 C10 8 6 0 0 3" fill="#fff"/>
  <circle cy="2" r="3.4" fill="#e39a82"/>
  <g transform="rotate(-7)">
    <path d="M-15 -14 L-17 -44 L-2 -41 L4 -46 L17 -44 L15 -14Z" fill="#2b2233"/>
    <path d="M-15.5 -22 h31 v6 h-31Z" fill="#e9b44c"/>
    <rect x="-25" y="-17" width="50" height="5" rx="2.5" fill="#2b2233"/>
  </g>
}

view Zofia(mood: Mood) {
  <path d="M9 -17 C8 -34 20 -42 29 -38 C22 -35 24 -22 9 -17" fill="#f7a8b8"/>
  <path d="M-23 13 C-28 -32 28 -32 23 13 Q0 19 -23 13" fill="#221a2e"/>
  <Face skin="#f3cdb0" mood={mood}/>
  <path d="M-20 -4 C-20 -27 20 -27 20 -4 Q12 -13 0 -11 Q-12 -13 -20 -4" fill="#221a2e"/>
  <path d="M-20 -10 Q0 -22 20 -10" fill="none" stroke="#3cc0b4" stroke-width="3.5"/>
  <circle cx="10" cy="-15" r="3.5" fill="#ffd873"/>
}

view Bruno(mood: Mood) {
  <circle cx="-19" cy="1" r="4.5" fill="#99603c"/>
  <circle cx="19" cy="1" r="4.5" fill="#99603c"/>
  <Face skin="#a96f48" mood={mood}/>
  <path
    d="M-9 -15 q5 -3 10 -2"
    fill="none"
    stroke="#d3a17c"
    stroke-width="2"
    stroke-linecap="round"
  />
  <path d="M0 3 C-7 1 -12 9 -17 0 C-19 11 -6 11 0 7 C6 11 19 11 17 0 C12 9 7 1 0 3" fill="#221a2e"/>
}

view Odile(mood: Mood) {
  <circle cx="-20" cy="11" r="5" fill="none" stroke="#e9b44c" stroke-width="2"/>
  <circle cx="20" cy="11" r="5" fill="none" stroke="#e9b44c" stroke-width="2"/>
  <Face skin="#dfb08a" mood={mood}/>
  <path
    d="M-13 0 a6 5 0 1 0 12 0 h2 a6 5 0 1 0 12 0"
    fill="none"
    stroke="#8a6a20"
    stroke-width="1.2"
  />
  <path d="M-21 -2 C-32 -40 32 -40 21 -2 Q14 -12 0 -15 Q-14 -12 -21 -2" fill="#7a4a9e"/>
  <path
    d="M0 -15 Q-8 -24 -19 -21 M0 -15 Q8 -27 15 -26"
    fill="none"
    stroke="#a67bc7"
    stroke-width="2"
  />
  <path d="M0 -25 l5 6 -5 6 -5 -6Z" fill="#e9b44c"/>
}

view Pim(mood: Mood) {
  for side in [-1, 1] {
    <g transform="scale({side} 1)" fill="#f08a3c">
      <circle cx="20" cy="-9" r="8"/>
      <circle cx="23" cy="0" r="7"/>
    </g>
  }
  <Face skin="#fffaf2" mood={mood}/>
  <circle cy="3.5" r="4.6" fill="#d8382f"/>
  <path d="M-10 -16 L3 -37 L11 -15Z" fill="#3f74c4"/>
  <circle cx="3" cy="-36" r="3.6" fill="#ffd873"/>
}

view Renata(mood: Mood) {
  <circle cy="-3" r="21.5" fill="#9c3f24"/>
  <path
    d="M-17 8 q-8 10 -3 25"
    fill="none"
    stroke="#9c3f24"
    stroke-width="8"
    stroke-linecap="round"
  />
  <Face skin="#f0c4a0" mood={mood}/>
  <path d="M-20 -2 C-20 -26 20 -26 20 -2 Q10 -9 5 -15 Q-6 -8 -20 -2" fill="#9c3f24"/>
  <path d="M-8 -24 C-14 -40 -26 -40 -29 -31 C-20 -34 -18 -26 -8 -22" fill="#fffaf2"/>
  <path d="M-12 -19 q0 -13 12 -13 t12 13 h7 v3 h-38 v-3Z" fill="#1f5c44"/>
}

view Kit(mood: Mood) {
  <path d="M-22 15 C-30 -35 30 -35 22 15Z" fill="#6b4630"/>
  <Face skin="#c98e62" mood={mood}/>
  <path d="M-20 -5 C-19 -27 19 -27 20 -5 Q0 -17 -20 -5" fill="#6b4630"/>
  <g fill="#bfe6f0" stroke="#e9b44c" stroke-width="2.5">
    <circle cx="-8" cy="-18" r="6.5"/>
    <circle cx="8" cy="-18" r="6.5"/>
  </g>
}
