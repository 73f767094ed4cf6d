// What happens by the fire, after the show.
import ../rules/cast { Performer }
import ../rules/dilemma { Act }
import ../rules/season { Evening }

pub fn title_of(evening: Evening) -> Text {
  match evening {
    :visit(who) => "An evening with {who.label}"
    :supper(one, other) => "Supper with {one.label} and {other.label}"
    :rehearsal(act, _) => "Rehearsing act {act.name}"
  }
}

// Tells the last of these evenings. A performer opens up a little more with each visit.
pub fn tell_latest(evenings: [Evening]) -> Str {
  latest = evenings.last() else return ""
  match latest {
    :visit(who) => visit(who, evenings.count(evening => evening == latest))
    :supper(one, other) => if Int(one) < Int(other) {
      supper(one, other)
    } else {
      supper(other, one)
    }
    :rehearsal(act, _) => rehearsal(act)
  }
}

table visit(who: Performer, count: Int) -> Str {
  :zofia  | 1 => "Zofia asks what it was like, up there without meaning to be. “Quiet,” you say. She nods. It's the first time that anyone has understood her."
  :zofia  | 2 => "Zofia tells you that she's frightened every single night, and that on the night she isn't, she'll stop."
  :zofia  | _ => "Zofia rigs a trapeze two feet off the ground, and pushes you on it until the moon is up."
  :bruno  | 1 => "Bruno has been knitting a sock to go over your plaster. He was on the other end of the teeterboard, and hasn't slept well since."
  :bruno  | 2 => "You tell Bruno that it wasn't his fault. He picks up the wagon step, looks at it, and puts it down again. “Thank you,” he says."
  :bruno  | _ => "Bruno says nothing for two hours, and so do you. It's the best conversation that you've had all year."
  :odile  | 1 => "Odile reads your palm. “A long rest,” she says, “and you still owe me for the Whitsun oats.”"
  :odile  | 2 => "Odile shows you the other ledger. In three bad winters, she paid the wages out of her own stocking."
  :odile  | _ => "You and Odile play cribbage. She lets you win, and writes it down as a loan."
  :pim    | 1 => "Pim takes off his face, and teaches you how to fall. “Bit late, guv,” he says, “but it's all in the letting go.”"
  :pim    | 2 => "Pim does his impression of you. It's kinder than you had feared, and a good deal more tired."
  :pim    | _ => "Pim gives you his spare nose. “For when nobody's asking your opinion,” he says."
  :renata | 1 => "You hold the lantern while Renata plaits manes. She names each horse's dam and granddam, like someone saying her prayers."
  :renata | 2 => "Renata admits that the five generations are really two, and that the first one sold eels. You swear never to tell."
  :renata | _ => "Renata brings out the good brandy, and toasts absent horses."
  :kit    | 1 => "Kit has worked out your trajectory, and says shyly that it was the most beautiful curve that the circus has ever produced."
  :kit    | 2 => "Kit has built you a bath chair. It does thirty miles an hour. You ask about brakes, and Kit takes a note."
  :kit    | _ => "You and Kit lie on the cannon, looking at the moon. “Not yet,” says Kit."
}

// Each pair is listed once, in the order of the cast.
table supper(one: Performer, other: Performer) -> Str {
  :zofia  | :bruno  => "Bruno confesses that he can't watch her act. Zofia confesses that she always looks for the top of his head."
  :zofia  | :odile  => "Odile offers to tell Zofia's future. Zofia asks her not to spoil it, and Odile laughs until she has to be thumped."
  :zofia  | :pim    => "Zofia and Pim agree that going up and falling down are the same trade, and spend the evening talking shop."
  :zofia  | :renata => "Zofia and Renata are icily polite until the pudding, when they discover that they have the same bad knee."
  :zofia  | :kit    => "Zofia and Kit design an act on the tablecloth. It needs a taller tent, and a second tablecloth."
  :bruno  | :odile  => "Bruno and Odile list everything that could go wrong next week. You've seldom seen two people so content."
  :bruno  | :pim    => "Pim gets Bruno laughing, and you all have to hold on to the crockery."
  :bruno  | :renata => "Renata learns who has been slipping sugar to her horses. She passes him the bowl."
  :bruno  | :kit    => "Kit shows Bruno every bolt in the cannon. Bruno tightens each one with his fingers, and feels better."
  :odile  | :pim    => "Odile and Pim were married once, for a season. Tonight she cuts up his meat without thinking, and he lets her."
  :odile  | :renata => "Odile and Renata agree that nothing is what it was, and open another bottle of what it is."
  :odile  | :kit    => "Kit fits the crystal ball with a small lamp. Odile calls it vulgar, and asks if it comes in green."
  :pim    | :renata => "It turns out that Pim's father once clowned for Renata's mother. They do the whole routine, with a chair for the horse."
  :pim    | :kit    => "Kit improves the squirting flower. You're all soaked, and Pim has tears of respect in his eyes."
  :renata | :kit    => "Kit has made earmuffs for the horses. Renata examines the stitching for a long time, and then asks Kit to sit by her."
  _       | _       => "They talk until the fire is out."
}

// Each of these has to suit all three of its act's plans, whoever promised and whatever comes of
// it.
table rehearsal(act: Act) -> Str {
  :one   => "Two buckets stand for the doors, and you are asked to be the crowd. You queue by yourself until midnight, and are told that you lack conviction."
  :two   => "They chalk the ring on a field, and pace out the entry by lantern light. You hum the band's part. Each time round, they leave a gap at the front without meaning to."
  :three => "“Suppose that something went wrong up there,” you say. They go through it with a washing line and a sack of oats, until everyone is calling the sack Zofia."
  :four  => "A plank and a barrel stand in for the teeterboard. Everyone walks round it very carefully, and you are moved back a yard, and then another."
}

test "each act has its own story of a rehearsal" {
  expect Set.of(Act.all.map(act => Text(tell_latest([:rehearsal(act, :first)])))).size == 4
}

test "a second visit tells a new story, and a supper is the same whoever is named first" {
  expect tell_latest([:visit(:kit), :visit(:pim), :visit(:kit)]).contains("bath chair")
  expect tell_latest([:supper(:pim, :odile)]).contains("married once")
}
