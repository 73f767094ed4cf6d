// The smaller matters that come up on arriving in a town. A season draws eight of them.
import ../rules/dilemma { Dilemma }
import ./writing { outcome, plan }

pub const all: List<Dilemma> = [
  stowaway,
  cannon,
  billing,
  old_horse,
  critic,
  shortcut,
  king_pole,
  wages,
  goose,
  soap,
  colds,
  wedding,
]

const stowaway = Dilemma {
  title: "A stowaway",
  story: "There's a girl of sixteen in the costume hamper. She has a letter from her aunt, which says 'Keep her', and she can put both feet behind her head.",
  plans: [
    plan(
      "Take her on as an apprentice",
      [:hiring, :purse],
      [:generosity, :tradition],
      (-2, 1, 2),
      "She's given a bunk, a wage and the worst of the jobs. Within a week, she's complaining like a professional.",
    ),
    plan(
      "Put her on tonight, untried",
      [:bill, :safety],
      [:daring, :thrift],
      (1, 1, -1),
      "She's terrified, and then she's marvellous. Those who waited years for a solo applaud with their fingertips.",
    ),
    plan(
      "Find her a place at a dancing school",
      [:hiring],
      [:caution, :novelty],
      (0, -1, 1),
      "She writes every month. She has been expelled twice, and has the lead in the Christmas ballet.",
    ),
  ],
  deadlock: outcome(
    (-1, 0, -1),
    "She stays in the hamper, officially unnoticed, and eats like a horse.",
  ),
}

const cannon = Dilemma {
  title: "Kit has improved the cannon",
  story: "It now has a second stage. Kit's sums show that it's perfectly safe, on one side of the paper, and that it reaches Belgium, on the other.",
  plans: [
    plan(
      "Fire it, with Kit inside",
      [:safety, :bill],
      [:daring, :novelty],
      (0, 3, -2),
      "Kit passes over the church, waving, and lands in the net with an inch to spare. The rest of you age a year.",
    ),
    plan(
      "Test it with turnips, and sell tickets",
      [:safety, :megaphone],
      [:caution, :thrift],
      (1, 0, 0),
      "Farmers come from miles around, to see their own turnips go over the horizon. There is betting.",
    ),
    plan(
      "Have it fire toffees into the gallery",
      [:purse],
      [:generosity, :novelty],
      (-1, 0, 1),
      "It rains toffee for a full minute. Kit sulks, and then starts on a design for a nougat shell.",
    ),
  ],
  deadlock: outcome(
    (-1, 0, -1),
    "Kit tests it privately, at three in the morning. You used to have a cook wagon.",
  ),
}

const billing = Dilemma {
  title: "Whose name goes on top?",
  story: "The printer needs the new poster by noon. Zofia and Renata have each explained, calmly, that they'd be happy with any position other than second.",
  plans: [
    plan(
      "Let them compete for it in the ring",
      [:bill, :megaphone],
      [:daring, :tradition],
      (1, 2, -2),
      "It's the finest show that either has ever given. They take their bows from opposite ends of the tent.",
    ),
    plan(
      "Print it as a wheel, with no top at all",
      [:megaphone, :purse],
      [:novelty, :generosity],
      (-1, 0, 2),
      "Everyone is first, from some angle. All over town, people stand at walls with their heads on one side.",
    ),
    plan(
      "Use up last year's posters",
      [:bill],
      [:thrift, :caution],
      (1, -1, 0),
      "Top billing goes to a sword swallower who left in the spring. Both ladies can live with that.",
    ),
  ],
  deadlock: outcome(
    (0, -1, -1),
    "Noon passes. The poster goes out reading NAME TO FOLLOW, and several people ask for his autograph.",
  ),
}

const old_horse = Dilemma {
  title: "The old grey is slowing down",
  story: "Biscuit has cantered round the ring for nineteen years. Last night he stopped halfway, thought about it, and had a short sleep with Renata on his back.",
  plans: [
    plan(
      "Buy him a meadow to retire in",
      [:animals, :purse],
      [:generosity, :caution],
      (-2, 0, 3),
      "He walks to the middle of it, and goes round in a circle forty-two feet across. You know how he feels.",
    ),
    plan(
      "Bill him as the Amazing Sleeping Horse",
      [:animals, :bill],
      [:novelty, :thrift],
      (1, 1, -1),
      "He's a sensation. Renata, who trained in Vienna, stands on him with her eyes shut.",
    ),
    plan(
      "Give him one last gallop, with plumes",
      [:animals],
      [:tradition, :daring],
      (-1, 1, 0),
      "He hears the band, and for two minutes he's five years old. The vet's bill is worth it.",
    ),
  ],
  deadlock: outcome((0, -1, -1), "Biscuit goes on as before. The band learns to vamp."),
}

const critic = Dilemma {
  title: "A critic is in the house",
  story: "The man from the Morning Post is in row A, with a notebook and a face like a shut door. He has closed two operas this year.",
  plans: [
    plan(
      "Saw him in half",
      [:bill, :safety],
      [:daring, :novelty],
      (-1, 3, -1),
      "He's put back together a little late, and writes that he has never felt so deeply divided by a performance.",
    ),
    plan(
      "Have him to supper with the troupe",
      [:megaphone, :purse],
      [:generosity, :tradition],
      (-1, 1, 1),
      "By the second bowl, he's confessed that he once ran away to join a circus, and got as far as the station.",
    ),
    plan(
      "Move him behind a pole",
      [:tent],
      [:caution, :thrift],
      (1, -1, 0),
      "His seat is sold again. He gives the pole three stars.",
    ),
  ],
  deadlock: outcome((0, -2, 0), "The notice is headed 'Tent'. That's the kindest word in it."),
}

const shortcut = Dilemma {
  title: "Two roads",
  story: "The carter says that there's a way over the marsh, which saves two days if the tide's out. There's also the turnpike, which passes a village that has never seen a circus.",
  plans: [
    plan(
      "Race the tide",
      [:route, :safety],
      [:daring, :thrift],
      (2, 0, -1),
      "The last wagon comes ashore with a flounder in it. That's two days' fodder saved, and supper too.",
    ),
    plan(
      "Stop, and give the village a free show",
      [:route, :tent],
      [:generosity, :tradition],
      (-1, 1, 1),
      "Sixty people, and a hush like church. An old man asks if the elephant is real, and then if he may tell her something.",
    ),
    plan(
      "Wait for a dry day, and mend things",
      [:tent],
      [:caution, :tradition],
      (-1, 0, 1),
      "Ropes are spliced, wheels are greased, and somebody finally finds out what has been rattling since Easter.",
    ),
  ],
  deadlock: outcome(
    (-1, 0, -1),
    "Half the wagons go each way. Neither half has both the kettle and the tea.",
  ),
}

const king_pole = Dilemma {
  title: "The king pole creaks",
  story: "It was a ship's mast once, and it has held up the tent since your grandfather's day. Lately it has started making remarks during the quiet parts.",
  plans: [
    plan(
      "Put up one of the new steel ones",
      [:tent, :purse],
      [:novelty, :caution],
      (-2, 2, 1),
      "The roof goes up ten feet, and the trapeze with it. The old pole is carved into spoons, one each.",
    ),
    plan(
      "Bind it with rope, as grandfather did",
      [:tent, :safety],
      [:tradition, :thrift],
      (1, 0, 0),
      "Under the old binding there's a purse, and a note in his writing: 'Towards a new pole'.",
    ),
    plan(
      "Advertise the Haunted Big Top",
      [:megaphone],
      [:daring, :thrift],
      (1, 1, -2),
      "The public is thrilled by each groan. Those who work underneath it are thrilled in a different way.",
    ),
  ],
  deadlock: outcome(
    (0, 0, -2),
    "Everybody takes to walking round the edge of the ring, looking up.",
  ),
}

const wages = Dilemma {
  title: "The riggers want a word",
  story: "They've heard what Grandioso pays. They say this while holding the ropes that keep the roof up, though nobody is so rude as to mention it.",
  plans: [
    plan(
      "Give them a share of the takings",
      [:hiring, :purse],
      [:generosity, :novelty],
      (-2, 0, 3),
      "The tent now goes up in half the time, and the riggers have begun to have opinions on the juggling.",
    ),
    plan(
      "Give them an act of their own instead",
      [:hiring, :bill],
      [:daring, :thrift],
      (0, 1, 0),
      "Six large men drive one tent peg, in waltz time. It stops the show, and they forget all about the money.",
    ),
    plan(
      "Read them their contracts",
      [:hiring],
      [:tradition, :thrift],
      (2, 0, -2),
      "It's all there, in clause nine. They go back to work, and no longer sing.",
    ),
  ],
  deadlock: outcome(
    (-1, 0, -1),
    "They work to rule. It turns out that there are a great many rules.",
  ),
}

const goose = Dilemma {
  title: "The goose has bitten the mayor",
  story: "The Admiral has no act, and nobody remembers hiring him. This morning he took the mayor by the chain of office, and led him twice round the square.",
  plans: [
    plan(
      "Offer a prize to anyone who can face him",
      [:animals, :megaphone],
      [:daring, :novelty],
      (2, 0, -1),
      "Forty challengers pay a shilling each. The prize is never in danger, and the Admiral becomes impossible to live with.",
    ),
    plan(
      "Make the mayor guest of honour",
      [:megaphone, :bill],
      [:tradition, :generosity],
      (-1, 2, 0),
      "He opens the show with a short speech, of fifty minutes, and tells everyone that the goose was his idea.",
    ),
    plan(
      "Leave a day early, by the back lane",
      [:route],
      [:caution, :thrift],
      (0, -1, 1),
      "The Admiral rides on the last wagon, facing backward, in case of pursuit. Everybody gets the giggles.",
    ),
  ],
  deadlock: outcome(
    (-2, 0, 0),
    "The goose is arrested. Bail is steep, and the constable begs you to pay it.",
  ),
}

const soap = Dilemma {
  title: "A word from Pumphrey's Soap",
  story: "A man in a clean collar would like to paint PUMPHREY'S on the elephant. He has brought a cheque, and a ladder.",
  plans: [
    plan(
      "Take the cheque, and hold the ladder",
      [:purse, :animals],
      [:thrift, :novelty],
      (3, -1, -1),
      "Marigold bears it with dignity. When she sits down, she says HUMP.",
    ),
    plan(
      "Offer him a soap-bubble finale instead",
      [:tent, :bill],
      [:daring, :novelty],
      (0, 2, -1),
      "Ten thousand bubbles fill the big top. It's ravishing, and nobody can stand up in the ring for a week.",
    ),
    plan(
      "Show him the gate, and tell the papers",
      [:megaphone],
      [:tradition, :generosity],
      (-1, 1, 0),
      "'Our elephant is not for sale by the yard' makes the front page. He does leave the ladder.",
    ),
  ],
  deadlock: outcome(
    (0, -1, -1),
    "He takes silence for a yes, and gets as far as PUMP before anyone stops him. The cheque goes with him.",
  ),
}

const colds = Dilemma {
  title: "Everyone has a cold",
  story: "It began with the trombone, and has spread along the wagons. A strongman can sneeze at a bad moment, and so can the person whom he's holding.",
  plans: [
    plan(
      "Go by way of the hot springs",
      [:route, :purse],
      [:caution, :generosity],
      (-2, 0, 3),
      "The whole circus sits in a steaming pool, up to its chins. Marigold does the rinsing.",
    ),
    plan(
      "Take on local amateurs for the night",
      [:hiring, :safety],
      [:novelty, :daring],
      (0, 1, 0),
      "The postmistress turns out to be a born knife thrower. Her husband doesn't seem surprised.",
    ),
    plan(
      "The show must go on",
      [:safety],
      [:tradition, :thrift],
      (2, 0, -2),
      "It goes on. 'Ladies ad geddlebed' is not a phrase that you had hoped to hear again.",
    ),
  ],
  deadlock: outcome(
    (-1, 0, -1),
    "Some go on and some stay in bed. The human pyramid is a human line.",
  ),
}

const wedding = Dilemma {
  title: "A wedding wants the tent",
  story: "The church roof has fallen in, and the baker's daughter is to be married on Saturday. Saturday is your best night.",
  plans: [
    plan(
      "Lend it, and throw in the white horses",
      [:tent, :animals],
      [:generosity, :tradition],
      (-2, 1, 2),
      "She arrives standing up, after one lesson. The circus lives on wedding cake for nine days.",
    ),
    plan(
      "Marry them on the high wire, with tickets",
      [:safety, :tent],
      [:daring, :thrift],
      (2, 1, -2),
      "The vicar has to be winched. The groom says 'I do' with his eyes shut, and so do the people holding the net.",
    ),
    plan(
      "Move on, and leave them the field",
      [:route],
      [:caution, :novelty],
      (0, 0, 0),
      "You try a market town that isn't on the map, and it goes perfectly well. A slice of cake follows by post.",
    ),
  ],
  deadlock: outcome(
    (-1, -1, 0),
    "Both events go ahead, at once. Neither the bride's mother nor the brass band will give way.",
  ),
}
