// Each power is a balloon, on a string that runs to its holder's hand.
import icons { Icon }
import ../rules/cast { Power }

pub table emblem(power: Power) -> icons.Drawing {
  :hiring    => icons.handshake
  :route     => icons.signpost
  :purse     => icons.coins
  :safety    => icons.life_buoy
  :bill      => icons.scroll_text
  :tent      => icons.tent
  :animals   => icons.paw_print
  :megaphone => icons.megaphone
}

pub data Point { x: Int, y: Int }

const knot_drop = 27

// A string is a curve one unit long, which is stretched to fit. That way a CSS transition can carry
// it from hand to hand along with its balloon.
pub view Tether(hand: Point, at: Point) {
  <path
    class="tether"
    d="M0 0 Q0.1 0.55 1 1"
    style.transform="translate({hand.x}px, {hand.y}px) scale({at.x - hand.x}, {at.y + knot_drop - hand.y})"
  />
}

pub view Balloon(power: Power, at: Point, is_lit: Bool) {
  <g
    class="balloon power-{power.name}"
    class.lit={is_lit}
    data-tip={power.label}
    style.transform="translate({at.x}px, {at.y}px)"
  >
    <g class="bob" style.animation-delay="{-Int(power) * 700}ms">
      <circle class="halo" r="30"/>
      <path class="skin" d="M0 -24 C30 -24 27 16 2 25 l3 5 h-10 l3 -5 C-27 16 -30 -24 0 -24"/>
      <path class="shine" d="M-16 -8 q2 -9 10 -11"/>
      <Icon name={emblem(power)} x="-11" y="-12" width="22" height="22"/>
    </g>
  </g>
}

// A power's emblem at the size of text.
pub view Token(power: Power) {
  <span class="token power-{power.name}" role="img" aria-label={power.label} data-tip={power.label}>
    <Icon name={emblem(power)}/>
  </span>
}
