// The crisis that waits in each town. The best way out is always written for three powers,
// and an edition may add the purse to those.
import ../rules/dilemma { Dilemma }
import ./writing { outcome, plan }

pub const queue = Dilemma {
  title: "They want to see it again",
  story: "Word of your flight has reached three parishes. The queue runs twice round the duck pond, and everyone in it has come to see an old man fired into the bandstand.",
  plans: [
    plan(
      "Fly a dummy in your coat, with fireworks",
      [:bill, :safety, :tent],
      [:daring, :novelty],
      (0, 3, 0),
      "The dummy clears the king pole, trailing sparks, and gets a longer ovation than you ever did. You try not to mind.",
    ),
    plan(
      "Charge a penny to view the dented tuba",
      [:megaphone, :purse],
      [:thrift, :tradition],
      (2, 0, -1),
      "They file past it with their hats off. One woman asks whether you survived. You tell her that it's too early to say.",
    ),
    plan(
      "Lock up the teeterboard and offer refunds",
      [:safety],
      [:caution, :generosity],
      (-2, 0, 1),
      "Half the queue goes home. The other half gets a quiet, lovely show, in which nobody leaves the ground by accident.",
    ),
  ],
  deadlock: outcome(
    (-1, -2, -1),
    "The crowd chants your name all through the horses, all through the clown, and most of the way home.",
  ),
}

pub const flood = Dilemma {
  title: "The bridge is out",
  story: "The river rose in the night and took the bridge with it. Tomorrow's audience is on the far bank. So, it turns out, is the midwife that half this bank is waiting for.",
  plans: [
    plan(
      "Let the elephant ferry the whole town over",
      [:animals, :safety, :route],
      [:daring, :generosity],
      (-1, 3, 1),
      "Marigold makes nineteen crossings, with the midwife on the first. By supper the town has a new citizen, and she is called Marigold too.",
    ),
    plan(
      "Lash the tent poles into a toll raft",
      [:tent, :route],
      [:novelty, :thrift],
      (2, 0, -1),
      "It floats, to general surprise, and earns a penny a head. The poles smell of eel until August.",
    ),
    plan(
      "Go forty miles round by the old road",
      [:route],
      [:caution, :tradition],
      (-1, 0, 0),
      "Three days of mud and hedges. Nothing at all happens, which Bruno says is his favourite kind of thing.",
    ),
  ],
  deadlock: outcome(
    (-2, -1, -1),
    "The wagons stand in the rain for a week, while everybody explains what everybody else should have done.",
  ),
}

pub const strike = Dilemma {
  title: "Nobody has a penny",
  story: "The mills have been on strike for six weeks. Children line the fence to look at the tent. The mill owner sends a note: he'll pay well for a private show, with the gates shut.",
  plans: [
    plan(
      "Throw the tent open, and pass a hat",
      [:purse, :tent, :megaphone],
      [:generosity, :tradition],
      (-2, 2, 3),
      "Two thousand come. The hat returns with eleven pence, a button and a drawing of the goose. Pim has the drawing framed.",
    ),
    plan(
      "Hire the idle weavers to sew new costumes",
      [:hiring, :purse],
      [:novelty, :generosity],
      (-2, 3, 0),
      "They have never been asked for sequins before, and they don't hold back. Bruno can now be seen from the next county.",
    ),
    plan(
      "Play for the mill owner",
      [:bill],
      [:thrift, :caution],
      (3, -1, -3),
      "Nine people sit in a tent for nine hundred. You can hear the children at the fence, guessing what each drum roll is for.",
    ),
  ],
  deadlock: outcome(
    (-2, 0, -2),
    "The tent stays shut, the owner's offer lapses, and the children drift away from the fence one by one.",
  ),
}

pub const gale = Dilemma {
  title: "A gale is coming",
  story: "The glass is dropping like a shot duck. Every seat is sold, the tent is pitched on the sea front, and the old fishermen have brought chairs to watch it leave.",
  plans: [
    plan(
      "Strike the tent, and play in the fish market",
      [:tent, :safety, :route],
      [:caution, :novelty],
      (1, 1, 1),
      "The trapeze hangs from the herring hoist. Outside, the gale takes the pier. Inside, it takes nothing but Pim's hat.",
    ),
    plan(
      "Pay the lifeboat crew to man the ropes",
      [:hiring, :tent],
      [:daring, :tradition],
      (-2, 3, 0),
      "Twelve men in oilskins hold the big top down by hand, singing. The tent breathes like a whale, and not one person leaves.",
    ),
    plan(
      "Call off the show",
      [:safety],
      [:caution, :thrift],
      (0, -1, 0),
      "You all sit in the wagons, and listen to the wind. The tickets are good for next year, should anybody remember.",
    ),
  ],
  deadlock: outcome(
    (-3, 0, -1),
    "They're still arguing when the side wall goes. It is later reported over Denmark.",
  ),
}

pub const rival = Dilemma {
  title: "Grandioso's got here first",
  story: "Grandioso's Colossal Hippodrome is in the next field, with three rings and electric light. His bills have been pasted over yours, and his agent has been seen buying Zofia a lemonade.",
  plans: [
    plan(
      "Answer with a grand parade at dawn",
      [:megaphone, :animals, :route],
      [:tradition, :daring],
      (1, 2, 0),
      "Plumes, brass and an elephant, straight down the high street. The town follows in its nightshirt, right past Grandioso's gate.",
    ),
    plan(
      "Win over his underpaid tumblers",
      [:hiring, :purse],
      [:generosity, :novelty],
      (-3, 2, 2),
      "Five brothers arrive at midnight, standing on each other's shoulders to save time. They had not been paid since Easter.",
    ),
    plan(
      "Slip off to the village next door",
      [:route],
      [:thrift, :caution],
      (1, -2, 0),
      "It has two hundred people and no electric light. They think that you are the Colossal Hippodrome, and nobody corrects them.",
    ),
  ],
  deadlock: outcome(
    (-1, -2, -1),
    "You play to forty people and a dog. In the interval, the dog goes over to Grandioso's.",
  ),
}

pub const duchess = Dilemma {
  title: "The Duchess wants the elephant",
  story: "Her Grace has seen Marigold, and would like her for the lawn. She is offering a fortune. She also owns the field, the road, and the magistrate.",
  plans: [
    plan(
      "Offer a command performance instead",
      [:bill, :animals, :megaphone],
      [:tradition, :caution],
      (2, 1, 0),
      "Marigold curtseys, and then eats the Duchess's hat. Her Grace decides that she'd rather be a patron of elephants than an owner.",
    ),
    plan(
      "Leave by night, with Marigold as a haystack",
      [:route, :animals],
      [:daring, :novelty],
      (-1, 0, 2),
      "The sentry watches a haystack tiptoe over the drawbridge, and resolves to give up cider.",
    ),
    plan(
      "Rent her out until the harvest is in",
      [:animals],
      [:thrift, :tradition],
      (3, -1, -3),
      "The money is excellent. For three weeks the troupe keeps setting out her bucket by mistake.",
    ),
  ],
  deadlock: outcome(
    (-3, -1, 0),
    "The magistrate finds that the circus has been parking an elephant without a licence, and fines it by the pound.",
  ),
}

pub const fire = Dilemma {
  title: "Fire in the night",
  story: "A lantern goes over in the straw. Everyone gets out, down to the goose, but by dawn there's a hole in the big top that you could drive the moon through.",
  plans: [
    plan(
      "Leave the hole, and play under the stars",
      [:bill, :tent, :safety],
      [:novelty, :thrift],
      (1, 2, 0),
      "Zofia swings up out of the lamplight and into Orion. People will tell their grandchildren that it was planned.",
    ),
    plan(
      "Ask the town to a patching bee, with supper",
      [:megaphone, :purse],
      [:generosity, :caution],
      (-2, 0, 3),
      "They bring quilts, aprons and one wedding dress. The roof is now the best thing that the circus owns.",
    ),
    plan(
      "Order new canvas, just like the old",
      [:purse],
      [:tradition, :caution],
      (-3, 1, 1),
      "It comes by train, as red and white as the day that you first saw it. So does the bill.",
    ),
  ],
  deadlock: outcome(
    (-1, -1, -2),
    "It rains through the hole, on the dearest seats, for three nights running.",
  ),
}

pub const pass = Dilemma {
  title: "Snow on the pass",
  story: "The last show is on the far side of the mountain, and the snow has come early. The innkeeper gives the road one more day. The post coach is already stuck up there.",
  plans: [
    plan(
      "Cross tonight, and dig out the coach",
      [:route, :safety, :animals],
      [:daring, :generosity],
      (0, 2, 1),
      "Marigold breaks the drifts, with a lantern on each tusk. The circus comes down at sunrise, with six passengers and the Christmas post.",
    ),
    plan(
      "Hire the old guides, and go slowly",
      [:hiring, :route],
      [:caution, :tradition],
      (-1, 0, 2),
      "The guides are eighty, and know each rock by name. It's restful to be with people who think that you're a youngster.",
    ),
    plan(
      "Sell the heavy wagons, and take the train",
      [:purse],
      [:thrift, :novelty],
      (2, -1, -2),
      "It takes fifty minutes. Nobody speaks. From the viaduct you can see the wagons in the dealer's yard, getting smaller.",
    ),
  ],
  deadlock: outcome(
    (-2, 0, -2),
    "The pass closes while they talk. The long way round costs nine days, and most of everyone's temper.",
  ),
}
