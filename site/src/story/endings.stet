// Your parting words, and what becomes of everyone.
import ../rules/cast { Aim, Performer }
import ../rules/ending { Ending, Fate }

pub table parting_words(aim: Aim) -> Str {
  :daring     => "Go higher than I did."
  :caution    => "Check every knot twice."
  :thrift     => "Keep something for winter."
  :generosity => "Let the children in free."
  :tradition  => "Remember who taught you."
  :novelty    => "Do nothing my way."
}

pub table headline(ending: Ending) -> Str {
  :encore             => "Encore! Encore!"
  :triumph            => "The greatest show you never ran"
  :goes_on            => "The show goes on"
  :short_of(:cash)    => "Rich in everything but money"
  :short_of(:renown)  => "The best circus nobody has heard of"
  :short_of(:spirits) => "A going concern"
  :folds              => "The last fold of the canvas"
}

pub table epilogue(ending: Ending) -> Str {
  :encore             => "Four acts, and each the best that they had in them. The house won't go home. It stamps until the snow slides off the canvas, so they light every rocket that Kit owns, and do it all again. Somebody in row C is shouting for more, louder than anyone. It turns out that you never needed the megaphone."
  :triumph            => "The whole tent is on its feet, except for you, on account of the leg. It was better than anything that you ever put on, and they didn't look at you once. You have never been so proud, or so unnecessary."
  :goes_on            => "It's a good show, with a few patches in it, like all the shows that you remember. In spring the wagons go past your gate. Somebody is shouting the wrong directions, and you find that you can let them."
  :short_of(:cash)    => "They love the work, and the work is loved, and the cash box has a moth in it. They'll get through the winter on turnips. You quietly sell your gold watch, having no more need to know the time."
  :short_of(:renown)  => "They play village greens now, to audiences that they can count by name. The bills are paid, and there's laughter in the wagons. You go to every show, and are often a tenth of the house."
  :short_of(:spirits) => "The books balance, and the posters are famous. But they eat in their separate wagons now, and nobody stays up by the fire. You left them a business. You had meant to leave them a circus."
  :folds              => "In the morning they take the tent down, and nobody says where it's going next. It was a great deal to hand over, and some of it fell between the hands. You keep a square of the canvas. It still smells of oranges."
}

pub table afterword(who: Performer, fate: Fate) -> Str {
  :zofia  | :leads  => "Zofia finds that she likes having something to hold on to."
  :zofia  | :stays  => "Zofia was given nothing, and says that it keeps her light. She visits by the upstairs window."
  :zofia  | :leaves => "Zofia, who was given nothing, signs with Grandioso. You hear that she's magnificent."
  :bruno  | :leads  => "Bruno carries his share as if it were an egg, and never once puts it down."
  :bruno  | :stays  => "Bruno was given nothing, and is relieved. He comes on Sundays, to carry you round the garden."
  :bruno  | :leaves => "Bruno takes his empty hands for a judgement on the teeterboard. He moves pianos now."
  :odile  | :leads  => "Odile says that she knew all along how it would go, and produces a sealed envelope."
  :odile  | :stays  => "Odile was given nothing, and goes on running most things from behind a curtain."
  :odile  | :leaves => "Odile, who was given nothing, foresees a journey, and takes it. She does well in insurance."
  :pim    | :leads  => "Pim is taken seriously for the first time, and has to go and lie down."
  :pim    | :stays  => "Pim was given nothing, and gets a ten-minute routine out of it. He sends you the laughs by post."
  :pim    | :leaves => "Pim, who was given nothing, leaves his nose on your step. He works in a children's ward."
  :renata | :leads  => "Renata begins a sentence with “In the ringmaster's day”, and has to stop for a moment."
  :renata | :stays  => "Renata was given nothing, and is far too well bred to notice. She names a foal after you."
  :renata | :leaves => "Renata, who was given nothing, rides out at dawn with a very straight back."
  :kit    | :leads  => "Kit has taken the job apart and put it back together, with a few pieces left over."
  :kit    | :stays  => "Kit was given nothing, and has already made something out of it. Your chair now has brakes."
  :kit    | :leaves => "Kit, who was given nothing, leaves by cannon. A postcard comes from Belgium."
}
