# The Ringmaster Steps Down

A story game in a web page, made of HTML and SVG. After an unplanned flight from the teeterboard, you
begin retiring. You have eight powers, each drawn as a balloon, and after each of eight towns you
give one to a performer for good. It ends with a show that you only watch.

Each town has two dilemmas. **Order** a plan while the power that leads it is yours. Once it isn't,
you can **advise** it, **plead** for it with someone who is fond of you, or leave it to them. Then
spend an evening with one or two performers, and choose a power and its heir. Try to finish with 12
or more in cash, renown and spirits. "How to play" has the numbers. The season is saved in your
browser after every move.

The **programme** lists the final show's plans from the first town on, with a forecast for each
holder. Before you confirm an evening, a gift or a last word, a **preview** shows the forecasts that
it would change. An evening can go on a **rehearsal** of one plan, whose holders each spend a heart
and promise it. A triumph in which every act carried its first plan earns an **encore**.

**Undo** returns the season to just before your latest choice, and again for each press. It stops at
a gift or a rehearsal, since those are for good.

It's written in Stet, whose pages are experimental. It has been tried only in Chromium.

    stet run --watch    # serves it at http://127.0.0.1:8080, and needs Node 22.15 or later
    stet test           # runs the tests, some of them in Chromium. --scripts adds those in test/
    stet prove          # proves the claims
    stet release        # writes the site to site/dist

## Open questions

There are none. The owner has settled these as the page has them.

- **Undo takes back neither a gift nor a rehearsal.** `Journal.obstacle_to_undo` decides both.
- **Undo may go back from the show or the ending to the last word.**
- **A browser that won't save is an exception to what a reload keeps,** so long as the page says so.

## The rules, and what's proved

These are proved for any dilemmas and any moves, within the limits in "Where the proofs stop". A
move is any step forward in a season, and a save is the list of moves so far. An undo isn't a move:
it shortens that list. A plan's holders are the performers who hold the powers that it needs.

**Powers**
- **Every power has exactly one holder,** and you start with all eight.
- **A gift is never taken back,** or passed on, within a season.
- **One power goes after each town.** You can't reach the next town's dilemmas without giving one,
  or the final show with any in hand.
- **A power's plans leave your menu with it.** You can order a plan just when you hold the power
  that leads it, and can advise it otherwise. You can plead for it just when one of its holders has
  a heart for you. Each of those also needs the cash for the plan, and nothing else.

**Meetings**
- **A meeting hears just what you said,** whether that's an order, advice, a plea or nothing. It's
  about the dilemma at hand, and uses the season's holders, feelings and gauges as they stand.
- **No plan is carried out without the consent of every power that it needs.** A performer consents
  when their opinion adds up to more than zero. You consent only by backing that plan, or by saying
  yes when you're asked.
- **Your consent carries the plan that you were asked about.** If you refuse it, that meeting neither
  carries it nor asks about it again.
- **No plan is carried that the circus can't pay for.**
- **After the first edition, no plan takes cash without the consent of the purse's holder.** Each
  plan that costs cash needs the purse, which comes last if it wasn't listed. Nothing else about a
  dilemma differs from how it's written, and in the first edition nothing does.
- **Your order or plea is heard first,** and so is an act's rehearsed plan, if it can be paid for.
  The rest go by how keen each plan's leader is, and a tie goes to the one that's listed first. When
  your advice goes unheard, the meeting rightly says whether it lost to a keener plan or on a tie.
- **A meeting stops at the first plan that nobody says no to,** and is deadlocked only if there's
  none. Its agenda has every plan that can be paid for, apart from your own that you didn't back.
  A deadlock is what comes of doing nothing, so it needs no power.

**Holders**
- **Holders decide by their aims, bonds, trust and promises,** by the sum in "How to play".
- **Advice adds just as much as that performer trusts you,** to that plan and no other, and never
  turns their yes into a no. A plea adds 3 more if they have a heart for you.
- **The forecast of how each holder will vote is right,** whichever stance you then take. If it says
  "will if you plead" of a plan that you can pay for, you may plead, and advice wouldn't have done.
- **A plea spends a heart with each of the plan's holders who has one,** even if the plan fails.
  Hearts change in no other way, except that a promise spends one, and a visit or a wished-for gift
  wins one, up to three.
- **Feelings change only after a meeting, an evening or a gift.** A visit adds 1 to trust, and a
  supper adds 2 to a bond, up to their limits.

**The final show**
- **A promise comes only from a rehearsal of that plan, and is never lost.** It's made by just those
  of the plan's holders who have a heart, and haven't made it yet.
- **A promise costs its maker just one heart.** A rehearsal changes no other heart, and no gauge,
  trust or bond.
- **A promise adds 3 for that person, on that plan of that act,** and counts nowhere else.
- **A promise is never consent.** A plan isn't carried over a holder whose sum is still zero or less.
- **You can spend an evening rehearsing a plan just when someone would promise it,** and its act has
  no other rehearsed plan. An act keeps that plan for good. The first two editions have no rehearsals.
- **A forecast in the programme is how that holder would vote if the act were played now.** Each of
  a plan's holders has one until the act is played. It's right for any last word, and once you've
  picked yours, it's a plain yes or no for that one. The vote itself can differ, since feelings can
  change before the act, even during the show.
- **The programme marks just those coming plans that cost more than today's cash,** in every
  edition. If its act were played now, it would carry none of them, and could pay for any other.
- **A preview uses the feelings that its evening or gift would leave.** It has just the programme's
  forecasts that would change. A gift's also has the heir's forecast on each plan that needs that
  power, in the show and in the next crisis.
- **An encore is just a triumph in which all four acts carried their first plans,** and never comes
  in the first two editions.

**The season**
- **A season keeps the edition and the dilemmas that it began with.**
- **The gauges move only by a meeting's outcome, or by the night's accounts,** and by just those
  amounts, stopping at 0 and 20. The accounts are the sum in "How to play".
- **In the final show, the only move is to go on to the next act,** and every act hears the same
  parting words.
- **A season can always be played to its end.** Until then some move is allowed, no move panics or
  skips a part of a town, and no run of moves goes on for ever.

**Saving**
- **A move, an undo or a new season changes the save only if it's still as you saw it.** It won't be
  if another tab has changed it.
- **If it is, an allowed move is added to its end,** and any other move changes nothing. A new season
  replaces it.
- **An undo gives back just the save that there was before the latest choice,** with its edition and
  its seed. It changes nothing if there's no choice yet, or the latest is a gift or a rehearsal.
- **An undo never takes a gift or a rehearsal out of a save.**
- **A save that loads has just the gifts that were made in it,** each with its own heir.
- **A save keeps its edition, and is replayed under it.** A new season has the latest.
- **A save from an older version of the page is cleared only once something is saved in the new
  place** (see "Saves"). That this has all the old one's moves is only tested.
- **A new season never replaces another, even a finished one, until you've said yes in a dialog.**
  What the dialog says, and that the season is the one that it asked about, are only tested.
- **The page writes to storage only for a move, an undo or a new season.** That it then follows the
  rules above, with the save that was on the screen, is only tested.

### Where the proofs stop

- None is about what the page draws. Its buttons and its words are only tested.
- The page rebuilds the season from its save after every move or undo. The gifts and the edition are
  proved to come out right. That the rest does, such as the dilemmas, gauges and promises, is only
  tested, and so is that a good save loads at all.
- Writing a save to the browser and reading it back are only tested. If the browser won't save, the
  page says so, and a reload can then take back a gift or bring back a choice that was undone.
- Playing a move is proved never to panic. The rest, such as a forecast or an undo, are proved right
  if they don't panic. All suppose that memory doesn't run out.
- They hold for any story, so they don't notice a change to a plan's numbers. See "Adding an
  edition".

### Checked as it runs

- A save is played through as it's loaded, and isn't loaded if one of its moves wasn't allowed.
- A script has twenty dilemmas, and the page doesn't ask for a meeting or a menu after the last.

### Only tested

- How much trust and bonds change after a meeting or a gift, which is compared with a plain model.
- A save of any edition replays to the same gauges and feelings, and so do sixty seasons of each. One
  that names no edition is of the first, and one that names an unknown edition can't be read.
- A crisis's plan that one power carries alone has effects that add up to less than zero.
- In each edition, a triumph is rare for a random player, and usual for a thoughtful one. An encore
  is rare for either, since neither aims at it. Which of the other endings you get, and who stays on,
  is checked against examples.
- Looking at the programme or a preview saves no move. The page draws both for the season in hand and
  the choice that's picked, which is read back through two whole seasons at a phone's width.
- The plans that say "Not enough cash as things stand" are the ones that are marked. That's read
  back against the cash gauge through two whole seasons of each edition.
- The reasons why a plan can't be rehearsed, and the town that the logbook gives for a promise.
- A save in the old place is taken over whole, and a copy there doesn't come back over a later save.
- A move or an undo outlasts a killed browser. test/killed_browser.py kills Chromium three seconds
  after one, and starts it again. A power cut is untried, and so is a press in the moment before the
  save comes back (see "Saves").
- A reload or a second tab doesn't lose a move, or bring back a choice that was undone, even if that
  tab has missed some. The exception is a browser that won't save. The page says so and you can play
  on and undo, but a reload or another tab starts from the last thing that it did save. If that tab
  then saves a move, the first one's stay unsaved.
- After an undo, the page is as it was before the choice, with nothing picked, and the same choice
  has the same result. That's read back through a whole season of each edition. The button is
  disabled just when the page says why, and the top of the page fits 320 pixels.
- Each act of the final show lasts thirty seconds, not counting time when it's paused, in a hidden
  tab or behind a dialog. A pause lasts until "Play", a reload, an undo or the next season.
- No number or label is cut off or runs into another, at any width from 320 pixels, and from 390
  with the browser's font size at up to 24. test/layout.py measures each kind of screen at a few
  dozen sizes. slow/layout_everywhere.py, which `stet test` doesn't run, tries many more, and whole
  seasons. Both use whichever fonts are installed, and have been run with DejaVu and Liberation.
- In forced colours, light or dark, trust, the gauges' bars and marks, the row of towns and an act's
  timer can all be read. test/high_contrast.py reads them from pictures, in Chromium's emulation.
  It also checks that each kind of button's label stands out in ordinary colours.
- What the page shows: the menus, forecasts, votes and their powers, gauges, balloons, notes and
  "How to play". Whole seasons are played by clicking, some of them at a phone's width, and each
  button saves the move that it names.

## Where things are

| In site/src | |
|-|-|
| rules/ | The game, with no page in it. Start with season.stet, meeting.stet and edition.stet |
| story/ | The towns, dilemmas, remarks and endings, and a season as it's saved |
| art/ | The SVG drawings |
| screens/ | A view for each part of a town, and the notes beside them |
| game.stet | The season that's being played, and its saving |

The page uses Stet's look, icons, dialogs, tabs and tooltips. It leaves extra/data_table, since the
logbook is a list of sentences, and the troupe and the programme are cards with nothing to sort or
filter. The reason why Undo is disabled is a plain line and not a tooltip, so that a phone shows it.

## Choices that the brief left open

The owner settled the first five.

- **Every plan that lowers cash needs the purse,** in the towns and in the final show. Where its
  dilemma doesn't list the purse, it comes last, so the same power leads. Its holder is then one of
  the plan's holders in every way. Wages and a deadlock's cost need nobody's consent.
- **A crisis may have a plan that one power carries alone,** so long as that plan's three effects
  add up to less than zero. That's a rule for the towns' crises, and not for the final show.
- **There's no debt.** What an empty cash box can't pay of wages or a deadlock is forgiven.
- **A season is finished under the edition of the rules that it began with.** Every new season has
  the latest. In the first edition, a plan needs the purse only where its dilemma lists it.
- **A save outlasts a killed browser.** One from before that is taken over with all its moves, and a
  copy that's left in the old place never comes back over later moves or a later season.
- The gauges, the goal of 12, and hearts as the measure of affection are this game's own.
- Of two equally keen plans, the one that's listed first is heard first. Your advice counts toward
  keenness, and doesn't also break the tie.
- Before the final show you leave one piece of advice, so that trust still counts when you're silent.
- "Start over" and "Play another season" forget a whole season and begin another, and Undo doesn't
  bring it back. So each asks first, and a no changes nothing. "Begin the last tour" asks nothing,
  since it's offered only when there's no save that can be read.
- If another tab has changed the save since you last saw it, your move, your undo or your new season
  is dropped, and the page shows that save. That includes a change while "Start over" or "Play
  another season" is asking.
- The gauges have a line each where three won't fit side by side. Larger text gets the layout of a
  narrower screen.

### Undo

- A choice is an order, advice, a plea, leaving it to them, an answer to a request for your consent,
  an evening or the last word. "Carry on" isn't one, and nor is going on to the next act, so the same
  press passes over those.
- All that came of the choice goes with it, and its screen comes back with nothing picked. Undo asks
  nothing, costs nothing and has no redo. It works in every edition, and the season keeps its own.
- A gift or a rehearsal can't be undone, and so nor can anything before it. Then, and before the
  first choice, the button is disabled, and a line under it says why.
- During the final show, or at the ending, Undo leaves the show and goes back to the last word. A
  pause goes with the show that was undone.
- An undo is saved at once, as a move is.

### The final show

- Rehearsals and the encore belong to the third edition. Older seasons have the programme and the
  previews, and a save of theirs with a rehearsal in it can't be read.
- At a rehearsal, each of the plan's holders who has a heart, and hasn't promised it yet, spends one
  heart and promises. Someone has to. An act keeps its one rehearsed plan for good.
- In the show, a rehearsed plan is heard first if it can be paid for. A promise adds 3 for that
  person and that plan, and is never their consent.
- A forecast is how a holder would vote if the plan were heard then. An earlier act can still sour a
  bond, and so change a later act's forecast.
- In both copies of the programme, a coming plan that costs more than the cash gauge shows says "Not
  enough cash as things stand". It keeps its forecasts and can be rehearsed, since cash may come in.
  A preview doesn't have that line.
- The last word's screen has the programme too, and both copies count a word as soon as it's picked.
  The notes stay on the page during the show, where a played act has its result and no forecasts.
- A preview's changes are those to the programme. Of the next crisis, a gift shows just the heir's
  forecasts.

## Saves

A save is an edition, a seed and a list of moves. It's under the key "season" in Stet's `:unsent`
storage, which outlasts a crash. After one, the page may show an earlier screen for a moment, until
the latest save comes back.

The page used to save under the same key in `:local`. That old place counts only while the new one
is empty. The player's next move, undo or season is saved in the new place, and each save that
succeeds clears the old one. So a tab that still runs the old page goes back to its first
screen, and a season that's begun there isn't taken over.

If a save is damaged, or names an edition that the page doesn't know, the page opens at its first
screen and says so. The next season that's begun moves the text to the key "season.unread" in the
same storage, with a number after it if that's taken.

### Adding an edition

A save is replayed by the code, so changing a dilemma, a number or a rule would alter seasons that
are under way. Words can change freely. For anything else:

1. In rules/edition.stet, add a case to `Edition`, and make it `latest_edition`. Never rename or
   remove a case, since saves name them, and leave the default in `Journal` as `:first`.
2. Make the change depend on the edition. A change to plans goes in `Edition.amend`, whose claim
   says just what differs, and the written dilemmas stay as they are. For another rule, add a table
   such as `guards_the_purse`, and pass it `season.edition`. A new dilemma changes what a seed
   draws, so `script_for` then needs the edition too.
3. Make "How to play" true of each edition. A screen reads its dilemmas from the season, and not
   from story/, so that it shows them as amended.
4. Pin the edition in story/pinned.tests: say in `line_in` how its plans differ from
   story/golden/ledger.txt, and add two whole saves and a digest. Those tests also hold the troupe,
   and what four seeds draw. If what they expect of an earlier edition has to change, the code is
   wrong.
5. Run `stet accept`, and commit what it writes.
