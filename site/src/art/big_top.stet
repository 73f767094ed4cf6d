// The final show, as it looks from row C.
import ../rules/cast { Performer }
import ../rules/powers { Powers }
import ./company { Company }
import ./faces { Mood }
import ./figures { Figure }
import ./props { Elephant, Goose, Teeterboard, TopHat }

// What there is to see in the ring. It's dark when the troupe couldn't agree.
pub table Sight | description: Str {
  dark          | "The ring is dim."
  bows          | "The troupe stands in the ring."
  open_walls    | "The tent's walls are rolled up, under the stars."
  elephant      | "The elephant is in the ring."
  goose         | "The goose is in the ring, in a top hat."
  trapeze       | "Zofia is flying."
  teeterboard   | "The teeterboard is in the ring."
  flying_hat    | "Your hat is flying off the teeterboard."
  fireworks     | "Fireworks burst over the elephant, and a banner says “Encore!”"
}

pub view Ring(powers: Powers, moods: [Mood], sight: Sight) {
  live flyer: Performer? = if sight == :trapeze { :zofia } else { none }

  <g class="show" data-sight={sight.name}>
    <Canvas is_open={sight is :open_walls | :fireworks}/>
    <ellipse cx="400" cy="372" rx="450" ry="84" fill="#b5271f"/>
    <ellipse cx="400" cy="372" rx="428" ry="72" fill="#d9b676"/>
    <g class="beams">
      <path class="beam" d="M150 -20 L110 400 Q250 440 390 400Z"/>
      <path class="beam late" d="M650 -20 L400 400 Q550 440 700 400Z"/>
    </g>
    <Feature sight={sight}/>
    <g transform="translate(142 48) scale(0.82)">
      <Company powers={powers} moods={moods} lit={[]} away={@flyer}/>
    </g>
    <rect class="gloom" width="800" height="460"/>
    if sight != :dark { <Confetti/> }
    <Audience has_hat={sight != :flying_hat}/>
  </g>
}

view Canvas(is_open: Bool) {
  <rect width="800" height="460" fill="#171a3d"/>
  if is_open {
    for star in 0..60 {
      <circle cx={star * 173 % 800} cy={190 + star * star * 37 % 110} r="1.5" fill="#fff6d6"/>
    }
  } else {
    <path d="M0 260 H800" stroke="#3d1626" stroke-width="220"/>
    <path d="M0 260 H800" stroke="#511a2a" stroke-width="220" stroke-dasharray="40"/>
  }
  for panel in 0..10 {
    <path
      d="M400 -110 Q{200 + panel * 40} 90 {panel * 80} 168 a40 20 0 0 0 80 0 Q{240 + panel * 40} 90 400 -110"
      fill={if panel % 2 == 0 { "#8c2226" } else { "#b8957c" }}
    />
  }
  <path
    d="M0 170 H800"
    stroke="#ffe9a8"
    stroke-width="8"
    stroke-linecap="round"
    stroke-dasharray="0 80"
  />
}

view Feature(sight: Sight) {
  match sight {
    :elephant => <g transform="translate(135 380) scale(1.1)"><Elephant/></g>
    :goose => <g transform="translate(160 385) scale(1.2)"><Goose/></g>
    :teeterboard => <g transform="translate(160 380)"><Teeterboard tilt={-18}/></g>
    :flying_hat => {
      <g transform="translate(160 380)"><Teeterboard tilt={18}/></g>
      <circle cx="150" cy="136" r="56" fill="#fff3b0" opacity="0.55"/>
      <g transform="translate(150 160) scale(1.5)"><g class="tumble"><TopHat/></g></g>
    }
    :trapeze => <g transform="translate(190 -30)">
      <g class="swing">
        <path d="M-30 0 V250 H30 V0" fill="none" stroke="#fffaf2" stroke-width="2.5"/>
        <g transform="translate(0 249) scale(0.84)">
          <Figure who={:performer(:zofia)} mood={:glad}/>
        </g>
      </g>
    </g>
    :fireworks => {
      <Fireworks/>
      <g transform="translate(135 380) scale(1.1)"><Elephant/></g>
    }
    :dark | :bows | :open_walls => {}
  }
}

const bursts: [(Int, Int); 5] = [(90, 90), (215, 185), (440, 190), (600, 170), (715, 85)]

view Fireworks() {
  for i, (x, y) in bursts key i {
    <g transform="translate({x} {y})">
      <g class="burst confetti-{i % 3}" style.animation-delay="{-i * 700}ms">
        for ray in 0..12 {
          <path d="M0 -12 L3.5 -46 L0 -56 L-3.5 -46Z" transform="rotate({ray * 30})"/>
        }
      </g>
    </g>
  }
  <path
    d="M240 40 Q400 62 560 40 L542 72 L560 102 Q400 124 240 102 L258 72Z"
    fill="#e9b44c"
    stroke="#fff6d6"
    stroke-width="3"
  />
  <text class="banner" x="400" y="96">"Encore!"</text>
}

view Confetti() {
  for piece in 0..36 {
    <rect
      class="confetti confetti-{piece % 3}"
      x={piece * 227 % 800}
      width="6"
      height="9"
      style.animation-delay="{-(piece * piece * 613 % 7000)}ms"
    />
  }
}

// The backs of the heads in front, and your own among them.
view Audience(has_hat: Bool) {
  for seat in 0..15 {
    <circle cx={seat * 56 + 8} cy={452 + seat * 7 % 12} r="23" fill="#120f22"/>
  }
  <g transform="translate(250 436)">
    <ellipse cy="36" rx="46" ry="22" fill="#96231f"/>
    <ellipse cy="3" rx="29" ry="7" fill="#d9a985"/>
    <circle r="24" fill="#e6e0d8"/>
    <ellipse cy="-15" rx="15" ry="9" fill="#d9a985"/>
    if has_hat {
      <g transform="translate(0 -11) rotate(-6) scale(1.25)"><TopHat/></g>
    }
  </g>
}
