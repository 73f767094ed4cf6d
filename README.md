# The Ringmaster Steps Down

A story game in a web page, made of HTML and SVG. After an unplanned flight from the teeterboard, you
begin retiring. You have eight powers, each drawn as a balloon, and after each of eight towns you
give one to a performer for good. It ends with a show that you only watch.

Each town has two dilemmas. **Order** a plan while the power that leads it is yours. Once it isn't,
you can **advise** it, **plead** for it with someone who is fond of you, or leave it to them. Then
spend an evening with one or two performers, and choose a power and its heir. Try to finish with 12
or more in cash, renown and spirits. "How to play" has the numbers. The season is saved in your
browser after every move.

It's written in Stet, whose pages are experimental. It has been tried only in Chromium.

    stet run --watch    # serves it at http://127.0.0.1:8080, and needs Node 22.15 or later
    stet test           # runs the tests, some of them in Chromium
    stet prove          # proves the claims
    stet release        # writes the site to site/dist

## The rules, and what's proved

These are proved of the code in site/src/rules, for any dilemmas and any moves. A proof says nothing
about a call that panics.

- **Every power has exactly one holder,** and you start with all eight.
- **A gift is never taken back,** or passed on, within a season.
- **One power goes after each town.** You can't reach the next town's dilemmas without giving one,
  or the final show with any in hand.
- **A power's plans leave your menu with it.** You can't order a plan that someone else's power leads.
- **No plan is carried out without the consent of every power that it needs.** A performer consents
  when their opinion adds up to more than zero. You consent only by backing that plan, or by saying
  yes when you're asked.
- **A meeting isn't deadlocked while a plan on its agenda has every consent,** unless you refused it.
  A deadlock is what comes of doing nothing, so it needs no power.
- **The gauges move only by a meeting's outcome, or by the night's accounts.**
- **Advice adds just as much as that performer trusts you,** and never turns their yes into a no.
- **The forecast of how each holder will vote is right,** whichever stance you then take.
- **In the final show, the only move is to go on to the next act.**

These are only tested.

- **Holders decide by their aims, their bonds and their trust.** The proofs of consent take each
  opinion as it's worked out. The weights in it are checked against examples, as are the order in
  which plans are heard, the way that feelings change, and the sums for takings and gauges.
- A season can always be played to its end. A triumph is rare for a random player, and usual for a
  thoughtful one.
- A reload or a second tab doesn't undo a move, and a save that breaks a rule isn't loaded.
- What the page shows: the menus, forecasts, votes, gauges, balloons and notes. Whole seasons are
  played by clicking, one of them at a phone's width.

## Where things are

| In site/src | |
|-|-|
| rules/ | The game, with no page in it. Start with season.stet and meeting.stet |
| story/ | The towns, dilemmas, remarks and endings, and a season as it's saved |
| art/ | The SVG drawings |
| screens/ | A view for each part of a town, and the notes beside them |
| game.stet | The season that's being played, and its saving |

The page uses Stet's look, icons, dialogs, tabs and tooltips. It leaves extra/data_table, since the
logbook is a list of sentences, and the troupe is six cards with nothing to sort or filter.

## Choices that the brief left open

- The gauges, the goal of 12, and hearts as the measure of affection are this game's own.
- Before the final show you leave one piece of advice, so that trust still counts when you're silent.
- "Start over" forgets a whole season and begins another. There's no undo within one.

## Saves

A save is a seed and a list of moves. Changing the dilemmas or the numbers can change what an old
save replays to, or make it unreadable, in which case the page opens at its first screen.

So story/journal.tests holds the game to the numbers that people's saves were made with: every
plan's powers, aims and effects (in story/golden/ledger.txt), the troupe, what four seeds draw, and
two whole saves. Words can change freely. To change a number, first decide what becomes of seasons
that are under way, and only then update those tests.
