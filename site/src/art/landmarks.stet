// What each town is known by. It stands on the skyline, to the right of the tent.
import ../story/towns { Town }

pub view Landmark(town: Town) {
  <g transform="translate(640 256)">
    match town {
      :tumbling => <Village/>
      :ferrymead => <BrokenBridge/>
      :cinderby => <Mills/>
      :saltmarket => <Lighthouse/>
      :harrow => <Windmill/>
      :morrow => <Castle/>
      :owlpen => <Woods/>
      :lantern => <Mountains/>
    }
  </g>
}

view House(x: Int, height: Int, roof: Literal) {
  <rect x={x} y={-height} width="38" height={height + 14} fill="#f6e7cd"/>
  <path d="M{x - 4} {-height} l23 -22 23 22Z" fill={roof}/>
  <path d="M{x + 8} {9 - height} h7 v9 h-7Z m15 0 h7 v9 h-7Z" fill="#6a5a72"/>
}

view Tree(x: Int, height: Int, leaves: Literal) {
  <path d="M{x} 12 V{-height}" stroke="#5b3d2c" stroke-width="6"/>
  <ellipse cx={x} cy={-height} rx={height * 4 / 10} ry={height * 6 / 10} fill={leaves}/>
}

view Village() {
  <Tree x={-112} height={48} leaves="#f4b6c4"/>
  <Tree x={122} height={56} leaves="#f4b6c4"/>
  <rect x="-14" y="-92" width="30" height="106" fill="#d9c8ae"/>
  <path d="M-18 -92 L1 -156 L20 -92Z" fill="#6a7c96"/>
  <circle cx="1" cy="-74" r="8" fill="#fffaf2"/>
  <House x={-70} height={34} roof="#b5593c"/>
  <House x={24} height={40} roof="#8d6a48"/>
  <House x={66} height={28} roof="#b5593c"/>
}

view BrokenBridge() {
  <path d="M-170 14 Q-120 -46 0 -46 H160 V14Z" fill="#5d93b4"/>
  <path d="M-150 10 V-62 L-30 -84 l-9 14 12 9 -14 9 Q-100 -52 -104 10Z" fill="#a89c92"/>
  <path d="M160 10 V-60 L42 -84 l12 12 -10 10 13 10 Q112 -52 114 10Z" fill="#a89c92"/>
  <path
    d="M-60 -22 q10 -8 20 0 t20 0 t20 0 M20 -12 q10 -8 20 0 t20 0 t20 0"
    fill="none"
    stroke="#e5f3f7"
    stroke-width="3"
  />
}

view Mills() {
  for (x, height) in [(-96, 128), (-10, 160), (98, 140)] key x {
    <path d="M{x - 10} 0 l3 {-height} h14 l3 {height}Z" fill="#7d4038"/>
    <path d="M{x - 9} {8 - height} h18" stroke="#3d3a4a" stroke-width="6"/>
  }
  <path
    d="M-130 14 V-62 l44 -24 v24 l44 -24 v24 l44 -24 v24 l44 -24 v24 l44 -24 v24 l44 -24 V14Z"
    fill="#a05a48"
  />
  <path
    d="M-120 -46 H130 M-120 -24 H130"
    stroke="#4a3a48"
    stroke-width="12"
    stroke-dasharray="10 12"
  />
}

view Lighthouse() {
  <path d="M-200 14 Q-170 -40 -90 -50 H160 V14Z" fill="#2f7fa6"/>
  <path d="M-96 -34 h44 l-8 9 h-28Z" fill="#5b3d2c"/>
  <path d="M-72 -37 V-82 L-46 -37Z M-76 -37 V-70 L-94 -37Z" fill="#fffaf2"/>
  <path d="M10 14 L34 -34 H96 L130 14Z" fill="#77747f"/>
  <path d="M46 -34 L54 -136 H76 L84 -34Z" fill="#fffaf2"/>
  <path
    d="M48 -56 l1.5 -20 h31 l1.5 20Z M51 -98 l1.5 -20 h25 l1.5 20Z M50 -152 l15 -15 15 15Z"
    fill="#c9302c"
  />
  <rect x="55" y="-152" width="20" height="16" fill="#ffd873"/>
}

view Windmill() {
  <path d="M-120 10 q0 -48 26 -48 t26 48Z M-72 10 q0 -36 20 -36 t20 36Z" fill="#c98f2e"/>
  <path d="M22 14 L36 -96 H68 L82 14Z" fill="#f6e7cd"/>
  <path d="M31 -96 q21 -36 42 0Z M45 14 v-34 h14 v34Z" fill="#7d4038"/>
  <g transform="translate(52 -100)">
    for sail in 0..4 {
      <path
        transform="rotate({sail * 90 + 25})"
        d="M0 0 V-74 H17 V-18 H0"
        fill="#fffaf2"
        stroke="#5b3d2c"
        stroke-width="3"
      />
    }
  </g>
}

view Castle() {
  <path d="M-90 14 V-72 h12 v9 h12 v-9 h12 v9 H54 v-9 h12 v9 h12 v-9 h12 V14Z" fill="#b9b0bd"/>
  for (x, height) in [(-98, 92), (0, 122), (98, 92)] key x {
    <rect x={x - 18} y={-height} width="36" height={height + 14} fill="#d3cad3"/>
    <path d="M{x - 23} {-height} l23 -44 23 44Z" fill="#55507f"/>
    <path d="M{x - 4} {32 - height} v-12 a4 4 0 0 1 8 0 v12Z" fill="#4a3a48"/>
  }
  <path d="M-12 14 V-24 a12 12 0 0 1 24 0 V14Z" fill="#4a3a48"/>
}

view Woods() {
  <Tree x={-60} height={88} leaves="#a5452a"/>
  <Tree x={40} height={100} leaves="#c9702a"/>
  <Tree x={132} height={90} leaves="#8a3a2c"/>
  <Tree x={-122} height={62} leaves="#d99a34"/>
  <Tree x={-8} height={64} leaves="#e0ab3e"/>
  <Tree x={88} height={66} leaves="#b95a2c"/>
  <Tree x={-450} height={58} leaves="#c9702a"/>
}

view Mountains() {
  <path d="M-230 14 L-90 -140 L-30 -76 L60 -186 L200 -20 V14Z" fill="#66739c"/>
  <path
    d="M-90 -140 l-38 42 22 -6 14 16 14 -16 24 6Z M60 -186 L12 -128 l28 -8 18 22 18 -22 34 10Z"
    fill="#fff"
  />
  <House x={-40} height={26} roof="#fff"/>
  <House x={12} height={32} roof="#fff"/>
}
