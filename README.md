# The Ringmaster Steps Down

This is a story game about letting go of power. You are an old ringmaster who has decided to retire,
after an unplanned flight from the teeterboard. In each of eight towns you give one of your eight
powers to a performer, and then you face later dilemmas with that decision in their hands. By the
end you have only advice and affection to work with, and you watch the final show from row C.

It's a web page of HTML and SVG, with no server, and a season takes about twenty minutes. It's
written in Stet, whose pages are experimental.

## Play as far as the first gift

You need Stet, and Node 22.15 or later. Run this in the project's folder, and then open
http://127.0.0.1:8080.

    stet run --watch

1. Press **Begin the last tour**. The three gauges show 8 cash, 6 renown and 7 spirits.
2. The first dilemma is drawn at random. Whichever it is, press **Do nothing**, and then
   **Carry on**.
3. The second is always "They want to see it again". Press **Order** on "Fly a dummy in your coat,
   with fireworks", and then **Carry on**.
4. It's now evening. Pick **Bruno**, and press **Spend the evening with Bruno**.
5. Pick **Purse** and **Odile**, and the page previews what that gift would change. Press **Give the
   purse to Odile**.

You arrive in Ferrymead, and the page says "Odile has the purse now." Each power is drawn as a
balloon, and that one is in her hand. Seven towns are left, and **How to play** has the numbers that
you'll need for them.

## The rules

Each part below says which of its rules are proved, and which are only tested. A proof holds for any
dilemmas and any moves, as far as "Where the proofs stop" says.

A *dilemma* offers three *plans*, and a *meeting* settles it. Each plan needs some powers, and the
first of those *leads* it. A plan's *holders* are the performers who have the powers that it needs.
Each performer has some *trust* in you, up to three *hearts* for you, and a *bond* with each of the
others. A *move* is any step forward in a season.

### The season

These rules are proved.

- Each of the eight towns has two dilemmas, an evening and a gift. Your last word and the final
  show's four acts come after those. No move skips any of this, so you can't leave a town without
  giving a power away.
- Every power has exactly one holder, and you start with all eight.
- A gift is never taken back, or passed on, within a season.
- The gauges move only by a meeting's outcome, or by the night's accounts, which are the sum in "How
  to play". They stop at 0 and 20, so there's no debt: what an empty cash box can't pay of wages or
  a deadlock is forgiven.
- A season is a triumph just when it ends with 12 or more on all three gauges. It's an encore just
  when all four acts also carried their first plans.
- A season can always be played to its end. Until then some move is allowed, no move panics, and no
  run of moves goes on for ever.

These rules are only tested.

- A town's first dilemma is drawn at random, and its second is that town's own crisis.
- A crisis may have a plan that one power carries alone, so long as its three effects add up to less
  than zero. That rule doesn't bind the final show.
- Short of a triumph, the ending depends on which gauges are below 7. A performer who was given
  nothing stays on only if their trust is 3 or more.

### Meetings

These rules are proved.

- You can order a plan just when you hold the power that leads it, and can advise it otherwise. You
  can plead for it just when one of its holders has a heart. Each of those also needs the cash for
  the plan, and nothing else. You can always say nothing.
- A meeting hears just what you said. It's about the dilemma at hand, and it uses the season's
  holders, feelings and gauges as they stand.
- Its agenda has just the plans that can be paid for, apart from your own that you didn't back.
- Your order or plea is heard first. The rest go by how keen each plan's leader is, with your advice
  counted in, and a tie goes to the one that's listed first. When your advice goes unheard, the
  meeting rightly says whether it lost to a keener plan or on a tie.
- The meeting stops at the first plan that nobody says no to, and is deadlocked only if there's
  none. A deadlock is what comes of doing nothing, so it needs no consent, and nor do wages.
- No plan is carried out without the consent of every power that it needs. You consent only by
  backing that plan, or by saying yes when you're asked.
- Your yes carries the plan that you were asked about. After your no, that meeting neither carries
  it nor asks about it again.
- A performer consents just when their aims, bonds, trust and promises add up to more than zero, by
  the sum in "How to play".
- Advice adds just as much as that performer trusts you, to that plan and no other, so it never
  turns a yes into a no. A plea adds 3 more if they have a heart.
- The forecast on a plan's card is how that holder will vote, whatever you then say. If it's "will
  if you plead" for a plan that you can pay for, you may plead, and advice wouldn't have done.

### Feelings

These rules are proved.

- Feelings change only after a meeting, an evening or a gift.
- An evening goes on a visit, a supper or a rehearsal. A visit adds 1 to a performer's trust, and a
  supper adds 2 to a pair's bond, up to their limits.
- A visit wins a heart, and so does a gift that its heir wished for. A plea spends a heart with each
  of the plan's holders who has one, even if the plan fails. Apart from a promise, nothing else
  changes them.

How much trust and bonds change after a meeting or a gift is only tested, against a plain model.

### Rehearsals and the final show

These rules are proved.

- You can rehearse a plan of the final show just when someone would promise it, and its act has no
  other rehearsed plan. An act keeps that plan for good.
- At a rehearsal, each of the plan's holders who has a heart, and hasn't promised it yet, spends one
  heart and promises. It changes no other heart, and no gauge, trust or bond. A promise is made in
  no other way, and is never lost.
- A promise adds 3 for that person, on that plan of that act, and counts nowhere else. It's never
  consent, so they may still say no.
- In the show, an act's rehearsed plan is heard first, if it can be paid for.
- Your last word counts as advice for every plan with its aim, in all four acts. After it, the only
  move is to go on to the next act.

The show's timing is only tested. Each act lasts thirty seconds, not counting time when it's paused,
in a hidden tab or behind a dialog. A pause lasts until "Play", a reload, an undo or the next
season.

### The programme and previews

The *programme* lists the final show's plans, and a *preview* shows what an evening, a gift or a
last word would change before you confirm it. These rules are proved.

- Each of a plan's holders has a forecast until its act is played, which is how they'd vote if it
  were played now. It's right for any last word, and once you've picked yours, it's a plain yes or
  no for that one.
- The programme marks just those coming plans that cost more than today's cash. If its act were
  played now, it would carry none of them, and could pay for any other.
- A preview uses the feelings that its evening or gift would leave. It has just the programme's
  forecasts that would change. A gift's also has the heir's forecast on each plan that needs that
  power, in the show and in the next crisis.

These rules are only tested.

- The programme is among the notes from the first town to the ending, and on the last word's screen
  too. Both copies count a last word as soon as it's picked. An act that has been played shows its
  result.
- A marked plan says "Not enough cash as things stand", in the programme and not in a preview. It
  keeps its forecasts and can be rehearsed, since cash may come in.
- Looking at the programme or a preview saves no move.
- A plan that can't be rehearsed says why, and the logbook gives the town where each promise was
  made.

### Undo

A *choice* is any move other than "Carry on" or going on to the next act. These rules are proved.

- An undo gives back just the save that there was before the latest choice, in the same edition. So
  from the show or the ending, it goes back to the last word.
- It changes nothing if there's no choice yet, or if the latest is a gift or a rehearsal. No undo
  ever takes one of those out of a save.

These rules are only tested.

- The choice's screen comes back as it was, with nothing picked, and the same choice has the same
  result. Undo asks nothing, costs nothing and has no redo. Each press goes back one more choice.
- When there's nothing to undo, the button is disabled, and a line under it says why.

### Saving

A *save* is an edition, a seed and the moves so far, and the page replays the season from it. These
rules are proved.

- The page writes to storage only for a move, an undo or a new season.
- Each of those changes the save only if it's still as you saw it. An allowed move is then added to
  its end, and any other move changes nothing.
- A save that loads has just the gifts that were made in it, each with its own heir.
- A new season never replaces another, even a finished one, until you've said yes in a dialog.
- A save from the old page, which used the `:local` storage area, is cleared only once something is
  saved in the new place.

A save is checked each time that it's loaded, and can't be read if one of its moves wasn't allowed.
The rest is only tested.

- Every move and undo is saved at once, under the key "season" in Stet's `:unsent` storage area. It
  outlasts a reload, a second tab and a killed browser. After a crash the page may show an earlier
  screen for a moment, until the latest save comes back.
- If another tab has changed the save, your move, undo or new season is dropped, and the page shows
  that save. That includes a change while a dialog is asking.
- "Start over" and "Play another season" say what will be lost. A no changes nothing, and Undo
  doesn't bring a forgotten season back. "Begin the last tour" asks nothing, since it's offered only
  when there's no save that can be read.
- If the browser won't save, the page says so, and you can play on and undo.
- An old page's save counts only while the new place is empty, so it never comes back over a later
  one. Your next move or undo takes it over, with all its moves.
- If a save is damaged, or names an unknown edition, the page opens at its first screen and says so.
  The next season that's begun moves the text to the key "season.unread" in the same area, with a
  number after it if that's taken.

### Editions

The rules have had three editions. These rules are proved.

- A new season has the latest edition. It keeps that edition and its dilemmas to the end, and is
  replayed under it.
- In the first edition, every dilemma is played as it's written.
- From the second on, every plan that costs cash needs the purse, in the towns and in the show. The
  purse comes last if the plan didn't list it, and nothing else about the dilemma differs.
- Only the third has rehearsals and the encore.

These rules are only tested. A save that names no edition is of the first. One with a rehearsal
can't be read in an edition that has none. Every edition has the programme, previews and Undo.

## Where the proofs stop

- No proof is about what the page draws, or about its passing the right save and move to the rules.
  Tests play whole seasons by clicking, and read back the menus, forecasts, votes, gauges and notes.
- When a save is replayed, only its gifts and its edition are proved to come out right. Tests check
  that a good save loads, and pin two whole saves and sixty seasons of each edition.
- Playing a move is proved never to panic. The rest, such as a forecast or an undo, are proved right
  if they don't panic. All suppose that memory doesn't run out.
- Two things are checked on every call instead: that a season has twenty dilemmas, and that the page
  asks for no meeting or menu after the last.
- The proofs hold for any story, so they say nothing of its balance. Tests check that a triumph is
  rare for a random player and usual for a thoughtful one, and that an encore is rare for both.
- The layout is only tested. No number or label is cut off or runs into another at any width from
  320 pixels, or from 390 with the browser's font size at up to 24. Larger text gets the layout of a
  narrower screen, and the gauges have a line each where three won't fit side by side.
- Colours are only tested, from pictures. Each kind of button's label stands out, and in forced
  colours so do trust, the gauges' bars and marks, the row of towns and an act's timer.

## Limits

- A forecast can change before its vote. That includes a gift's forecast for the next crisis, since
  a dilemma comes between, and an act's, since an earlier act can sour a bond.
- If the browser won't save, a reload can take back a gift or bring back a choice that was undone,
  and two tabs can play different seasons.
- A season that's begun in a tab of the old page is erased by the next move in a new one.
- After an undo by keyboard, the focus is on the heading, so a second Enter doesn't undo again.
- The page jumps to the top when an act ends, and "Pause" holds only its own window.
- The page has been tried only in Chromium, with DejaVu and Liberation fonts and emulated forced
  colours. The test of a killed browser waits three seconds after a move, and tries no power cut.

## Working on it

    stet test              # Runs the tests, some of them in Chromium.
    stet test --scripts    # Also runs the scripts in test/, on the built page.
    stet prove             # Proves the claims.
    stet release           # Writes the site to site/dist.

A change has to pass .ci/run. After a change to the layout, also run slow/layout_everywhere.py,
whose first lines say how.

| In site/src | What's there |
|-|-|
| rules/ | This is the game, with no page in it. Start with season/play.stet and meeting.stet. |
| story/ | These are the towns, dilemmas and endings, and journal.stet is a season as it's saved. |
| screens/ | There's a view for each part of a town, and for the notes beside them. |
| art/ | These are the SVG drawings. |
| game.stet | This holds the season that's being played, and makes each move. |
| saving.stet | This keeps the save in the browser, and old_saves.stet takes over the old page's. |
| spotlight.stet | This says which balloons glow. |

A file's tests are beside it, with the same name. Those of Undo, the editions and a phone's width
cross several screens, so they're in undo.tests, editions.tests and phone.tests. To write a page
test, take a save from story/saves.tests, and open it and click through it with driving.tests.

The page uses Stet's look, icons, dialogs, tabs and tooltips. It leaves extra/data_table, since the
logbook is a list of sentences, and the troupe and the programme are cards with nothing to sort or
filter. The reason why Undo is disabled is a plain line and not a tooltip, so that a phone shows it.

### Adding an edition

A save is replayed by the code, so changing a dilemma, a number or a rule would alter seasons that
are under way. Words can change freely. For anything else, take these steps.

1. In rules/edition.stet, add a case to `Edition`, and make it `latest_edition`. Give it a row in
   each of that file's tables. Never rename or remove a case, since saves name them, and leave the
   default in `Journal` as `:first`.
2. Make the change depend on the edition. A change to plans goes in `Edition.amend`, whose claim
   says just what differs, and the written dilemmas stay as they are. For another rule, add a table
   such as `guards_the_purse`, and pass it `season.edition`. A new dilemma changes what a seed
   draws, so `script_for` then needs the edition too.
3. Make "How to play" true of each edition. A screen reads its dilemmas from the season, and not
   from story/, so that it shows them as amended.
4. Pin the edition in story/pinned.tests. Say in `line_in` how its plans differ from
   story/golden/ledger.txt, and add its digest. Put two whole saves in story/golden, name them in
   `Golden` in story/saves.tests, and add them to `replays`. The pinned tests also hold the troupe,
   and what four seeds draw. If what they expect of an earlier edition has to change, the code is
   wrong.
5. Update the other tests that take the third edition for the latest, and any claim that
   `stet prove` then refuses because it names the editions.
6. Run `stet accept`, and commit what it writes. 
