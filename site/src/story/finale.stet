// The four acts of the final show. Between them they call on every power.
import ../rules/dilemma { Dilemma }
import ./writing { outcome, plan }

pub const acts: List<Dilemma> = [doors, parade, trapeze, last_bow]

const doors = Dilemma {
  title: "Act one: The doors",
  story: "You have a ticket, the first that you've ever held. The tent seats nine hundred, and twice that many are standing in the snow.",
  plans: [
    plan(
      "Roll up the walls and let them all see",
      [:tent, :purse, :megaphone],
      [:generosity, :novelty],
      (-1, 2, 3),
      "The walls go up, braziers are lit, and the whole hillside becomes the cheap seats. You'd never have allowed it. It's wonderful.",
    ),
    plan(
      "Cry a second house at midnight",
      [:megaphone, :hiring],
      [:thrift, :tradition],
      (3, 0, -1),
      "The call goes out in a voice that isn't yours, with your pause in it, just before the word 'midnight'.",
    ),
    plan(
      "Close the doors at nine hundred",
      [:safety],
      [:caution, :tradition],
      (1, -1, 0),
      "It's done kindly, and by the book. The rest listen from outside, with their backs against the warm canvas.",
    ),
  ],
  deadlock: outcome(
    (-2, -1, -1),
    "The doors are opened, shut, and opened again. The show starts late, and half the house hasn't paid.",
  ),
}

const parade = Dilemma {
  title: "Act two: The grand entry",
  story: "The band strikes up. This is where you would have walked on. You notice that your right foot has moved.",
  plans: [
    plan(
      "Bring the parade in through the town gates",
      [:route, :animals, :hiring],
      [:tradition, :daring],
      (1, 3, 0),
      "You hear it coming for a mile: torches, hooves, every child in town sworn in as a drummer. Renata enters standing on two horses.",
    ),
    plan(
      "Let the goose lead, in a small top hat",
      [:animals, :bill],
      [:novelty, :thrift],
      (1, 0, 1),
      "The Admiral walks to the centre of the ring, glares at the band, and waits for silence. It's a cruelly good likeness.",
    ),
    plan(
      "Have everyone simply walk on together",
      [:hiring],
      [:caution, :generosity],
      (0, -1, 1),
      "Riggers, cook and all, arm in arm. It isn't spectacular, but you find that you need your handkerchief.",
    ),
  ],
  deadlock: outcome(
    (0, -2, -2),
    "Two parades enter from opposite sides, and meet in the middle. The band plays on, bravely.",
  ),
}

const trapeze = Dilemma {
  title: "Act three: The high trapeze",
  story: "Zofia is on the platform when a guy rope parts, with a sound like a cough. Only you and the troupe know what it means. You hold on to your seat.",
  plans: [
    plan(
      "Re-rig it in full view, as part of the act",
      [:safety, :tent, :bill],
      [:caution, :novelty],
      (0, 2, 2),
      "Kit goes up with a splice, Bruno takes the strain, and Pim makes it look like a joke. Then Zofia turns three somersaults, on a sound rope.",
    ),
    plan(
      "Put every hand on the rope, and fly",
      [:hiring, :safety],
      [:daring, :generosity],
      (0, 3, -1),
      "Eleven people hold the line, with their heels in the sawdust. She flies. Nobody breathes, least of all in row C.",
    ),
    plan(
      "Bring her down, and send in the clown",
      [:bill],
      [:caution, :thrift],
      (0, -1, 1),
      "She comes down the ladder like a queen. Pim does twelve minutes with a bucket, and they're the best twelve of his life.",
    ),
  ],
  deadlock: outcome(
    (0, -2, -2),
    "Nobody gives the word. After a long minute Zofia climbs down by herself, in silence.",
  ),
}

const last_bow = Dilemma {
  title: "Act four: The teeterboard",
  story: "They're carrying something into the ring. It's the teeterboard. You'd thought that they had burned it.",
  plans: [
    plan(
      "Send your top hat up, for whoever catches it",
      [:bill, :route, :purse],
      [:daring, :tradition],
      (1, 1, 2),
      "Bruno jumps. The hat goes up through the lights, turning over, and six hands catch it at once. They announce next year's tour from under it.",
    ),
    plan(
      "Auction it, in aid of next season",
      [:purse, :megaphone],
      [:thrift, :caution],
      (3, 0, -1),
      "It goes to a dentist, for an absurd sum. They'll start next spring with money in the box, which you never once managed.",
    ),
    plan(
      "Have the elephant give the children rides",
      [:animals],
      [:generosity, :novelty],
      (-1, 0, 1),
      "Marigold presses one end, very gently. One by one, the children of the town go up two feet and come down changed.",
    ),
  ],
  deadlock: outcome(
    (-1, -1, -2),
    "It sits in the ring, while a whispered argument goes on behind the curtain. In the end, the lights are simply put out.",
  ),
}
