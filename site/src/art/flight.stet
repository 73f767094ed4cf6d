// The accident that starts it all.
import ../rules/cast { Performer, Power }
import ./balloons { Balloon, Point, Tether }
import ./figures { Figure }
import ./landscape { Landscape }
import ./props { Teeterboard }

const bystanders: [Performer; 5] = [:zofia, :odile, :pim, :renata, :kit]

pub view Flight() {
  <svg
    class="scene"
    viewBox="0 0 800 460"
    role="img"
    aria-label="The ringmaster sails over the big top, trailing eight balloons."
  >
    <Landscape town={:tumbling} is_night={false}/>
    <path class="trail" d="M262 340 Q300 200 455 178"/>
    <g transform="translate(165 430)"><Teeterboard tilt={-19}/></g>
    <g transform="translate(84 416) rotate(-8)"><Figure who={:performer(:bruno)} mood={:agape}/></g>
    for i, who in bystanders key i {
      <g transform="translate({370 + i * 92} 430) scale(0.9)">
        <Figure who={:performer(who)} mood={:agape}/>
      </g>
    }
    <g class="soar">
      for power in Power.all {
        <Tether hand={Point { x: 533, y: 78 }} at={trailing(power)}/>
      }
      for power in Power.all {
        <Balloon power={power} at={trailing(power)} is_lit={false}/>
      }
      <g transform="translate(480 170) rotate(50) scale(-1 1)">
        <Figure who={:ringmaster} mood={:agape}/>
      </g>
    </g>
  </svg>
}

fn trailing(power: Power) -> Point {
  Point { x: 460 - Int(power) * 28, y: 40 + Int(power) % 2 * 36 + Int(power) * 4 }
}
