# Reviews

## 2027-01-09, at ecc55af

All of this was done on the built page, in Chromium.

- Thirty random seasons, in all three editions, from 320 to 1280 pixels wide. Forecasts matched the
  votes, previews matched the programme, and the gauges moved by what was shown. Some 390 undos each
  gave back the earlier page and notes, and the same choice then had the same result.
- An undo followed at once by a reload or by closing the tab, a second tab, the Back button, a clock
  that was set back, full and blocked storage, and saves that were cut short or of an unknown edition.
- A killed browser. An undo was kept if the kill came 50 ms later, and lost if it came at once.
  "Undo" or "Begin the last tour", pressed before the save came back, did no harm: the press was
  dropped for that save.

I found no wrong answer in the rules, or in Undo.

### Bugs

1. **A click that's meant for "Applaud" can wipe the season before its ending is read.** In a window
   of 1440 by 900, put the save below under "season" in an empty localStorage, and reload. It's act
   four. Rest the pointer on "Applaud", and click a tenth of a second after the thirty seconds end.
   - *Right:* the ending stays. The player asked only to go on, the page moved by itself, and the
     README says that Undo goes back from the ending to the last word.
   - *Seen:* "Play another season" has come under the pointer, and takes the click. A new season
     begins with no question, Undo is disabled, and no copy of the old one is kept. A click 0.3 s
     late does the same, and so do two clicks on "Applaud" 0.65 s apart. A quick double click is
     safe. The two buttons overlapped in 3 of the 30 seasons, at this size and at 1920 by 1080.

   ```json
   {"edition":"third","seed":174219,"moves":[{"order":"second"},"carry_on",{"order":"first"},"carry_on",{"spend":{"visit":"pim"}},{"give":["megaphone","odile"]},{"order":"first"},"carry_on",{"order":"first"},"carry_on",{"spend":{"supper":["renata","zofia"]}},{"give":["bill","odile"]},"keep_quiet","carry_on","keep_quiet","carry_on",{"spend":{"visit":"kit"}},{"give":["hiring","zofia"]},{"advise":"second"},"carry_on",{"advise":"second"},"carry_on",{"spend":{"visit":"kit"}},{"give":["route","pim"]},"keep_quiet","refuse","carry_on",{"plead":"third"},"carry_on",{"spend":{"visit":"kit"}},{"give":["animals","bruno"]},"keep_quiet","carry_on","keep_quiet","carry_on",{"spend":{"visit":"zofia"}},{"give":["purse","pim"]},{"advise":"first"},"carry_on",{"advise":"second"},"consent","carry_on",{"spend":{"rehearsal":["four","first"]}},{"give":["tent","pim"]},{"advise":"second"},"carry_on",{"plead":"second"},"carry_on",{"spend":{"supper":["renata","kit"]}},{"give":["safety","renata"]},{"part_with":"thrift"},"carry_on","carry_on","carry_on"]}
   ```

2. **On a narrow phone, the button that confirms a supper or a gift is cut off at the left.** At 320
   pixels with touch, reach the first evening of any season, and pick Bruno and Renata. On the next
   screen, pick Safety and Renata.
   - *Right:* each button's whole label shows, since it says what the press will do.
   - *Seen:* the buttons start 49 and 18 pixels off the screen, and read "d the evening with Bruno
     and Renata" and "ive the last word on safety to Renata". The page can't be scrolled to the rest.
     The supper's is also 9 pixels off at 360, and fits at 390. Both can still be pressed.

3. **"Megaphone" spills out of its button in a small window.** Reach the first gift at 901 pixels
   wide.
   - *Right:* each power's icon and name stay in its own button.
   - *Seen:* the name runs 10 pixels past the edge, and the icon touches the word "Animals" in the
     next button. It spills by 3 pixels at 1024, and fits at 1100. This is only a matter of looks.

### For the owner to decide

README.md names the first three as gaps or choices.

- **A browser that won't save breaks two rules that have no exception in the spec or the ticket.**
  With localStorage full, I gave the purse to Odile and reloaded, and the purse was mine again. With
  it full and a save in the old place, I pressed Undo and reloaded, and the choice was back. Each
  time the page had said "Your changes couldn't be saved on this device."
- **A forecast can turn out wrong after the player's last choice.** At the last word of the save
  below, pick Daring. Odile, Pim and Kit are each "for" act two's first plan. Act one then sours
  Odile and Kit's bond, Kit says no, and the act is deadlocked. In 21 of 1,500 random seasons, a plan
  that all its holders were "for" was refused. The page says only "as things stand", and "How to
  play" doesn't warn that one act can change the next one's votes.

  ```json
  {"edition":"third","seed":5,"moves":["keep_quiet","carry_on","keep_quiet","carry_on",{"spend":{"supper":["zofia","kit"]}},{"give":["hiring","kit"]},{"advise":"second"},"consent","carry_on",{"order":"second"},"carry_on",{"spend":{"visit":"kit"}},{"give":["route","odile"]},{"order":"second"},"carry_on","keep_quiet","carry_on",{"spend":{"rehearsal":["three","second"]}},{"give":["animals","pim"]},{"advise":"second"},"carry_on",{"order":"third"},"carry_on",{"spend":{"supper":["zofia","kit"]}},{"give":["megaphone","odile"]},"keep_quiet","carry_on","keep_quiet","carry_on",{"spend":{"supper":["pim","bruno"]}},{"give":["safety","kit"]},{"order":"second"},"carry_on",{"advise":"third"},"carry_on",{"spend":{"supper":["renata","bruno"]}},{"give":["bill","odile"]},{"order":"second"},"carry_on",{"advise":"first"},"carry_on",{"spend":{"supper":["renata","pim"]}},{"give":["purse","bruno"]},{"plead":"second"},"carry_on",{"advise":"second"},"carry_on",{"spend":{"supper":["pim","bruno"]}},{"give":["tent","pim"]}]}
  ```

- **A season that's begun in a tab of the old page is erased without a word,** by the next move in a
  tab of the new one. I wrote such a save to the old place by hand, and no copy was kept.
- **With a keyboard, Undo can't simply be pressed again.** The first Enter undoes a choice and moves
  the focus to the screen's heading, so a second Enter does nothing.

## 2027-01-09, again, at 46cd7f3

This looked where the review above didn't, on the built page in Chromium. The code hasn't changed
since, so that review's findings stand. "The encore save" is site/src/story/golden/third_encore.json.
To open a save, put it under "season" in an empty localStorage, and reload.

- Every screen of two seasons, checked for cut-off text at nine sizes, with a phone on its side and a
  tablet among them. Some screens in dark mode, in high contrast and with larger text.
- A whole season by keyboard alone, double taps on "Carry on" and "Applaud", and a processor slowed
  six times, on which the last presses of a season took under a quarter of a second each.
- 150 random seasons. Trust and hearts moved by just what was shown, and each ending fitted its gauges.
- IndexedDB full, blocked or wiped, a frozen tab, two windows that give one power at the same moment,
  and saves with odd seeds or moves past the end.

I found no wrong answer in the rules, and no new way to lose a save. Both bugs are in what's drawn.

### Bugs

1. **On a narrow phone the Spirits gauge is cut off, so 19 reads as 1.** Open the encore save at 320
   pixels with touch.
   - *Right:* the gauges read 13, 20 and 19. The ending is judged by them, and the ticket names 320
     pixels as a phone's width.
   - *Seen:* "Cash 13", "Renown 20" and "Spirits 1". Nothing shows that a digit is missing, apart
     from the bar. Some of the number was cut on 25 of the 113 screens that I measured.
   - It depends on the font. With DejaVu Serif, which the style sheet names, it fits from 335 pixels,
     and with Liberation Serif it fits at 320. Larger text brings it to wider phones. At 390 pixels
     with the browser's font size at 20, the 19 is all but gone. At 24, a fresh season shows "Spi"
     and no number, and "Undo" and "Start over" run off the two sides.

2. **In high contrast, everyone's trust is shown as 0.** Turn on forced colours, light or dark, as a
   Windows contrast theme does. I used Chromium's emulation. Open the first 30 moves of the encore
   save, and look at "Troupe".
   - *Right:* Zofia has 5 of 5, Bruno 2, Odile 0, Pim 3, Renata 1 and Kit 4, as in ordinary colours.
     Trust is what your advice is worth, and the notes give it only as dots.
   - *Seen:* all six have five empty dots. The gauges also lose their bars and the mark at 12, and
     the row of towns doesn't show where you are.

### For the owner to decide

README.md names the first two as choices.

- **The programme doesn't say when a plan can't be paid for.** At the last word of the save below,
  cash is 0. Pick Tradition, and Zofia, Pim and Kit are each "for" act one's first plan, which costs
  1. The act then leaves it out. That was certain before the last word, and a town's card would have
  said "Not enough cash". It came up in 29 of the 150 seasons.

  ```json
  {"edition":"third","seed":2,"moves":[{"order":"second"},"carry_on",{"order":"first"},"carry_on",{"spend":{"visit":"bruno"}},{"give":["purse","pim"]},{"plead":"second"},"carry_on","keep_quiet","carry_on",{"spend":{"visit":"pim"}},{"give":["megaphone","kit"]},{"plead":"third"},"carry_on",{"order":"third"},"carry_on",{"spend":{"visit":"renata"}},{"give":["hiring","kit"]},"keep_quiet","carry_on","keep_quiet","carry_on",{"spend":{"visit":"pim"}},{"give":["safety","pim"]},{"order":"third"},"carry_on",{"advise":"first"},"carry_on",{"spend":{"visit":"bruno"}},{"give":["route","zofia"]},{"order":"second"},"carry_on","keep_quiet","carry_on",{"spend":{"visit":"kit"}},{"give":["bill","renata"]},"keep_quiet","carry_on","keep_quiet","carry_on",{"spend":{"visit":"zofia"}},{"give":["animals","renata"]},{"plead":"second"},"carry_on",{"plead":"first"},"carry_on",{"spend":{"visit":"zofia"}},{"give":["tent","zofia"]}]}
  ```

- **After one failed save, two tabs can play different seasons.** With localStorage full, I gave the
  purse to Odile. I freed the room, and gave it to Pim in a second tab. The first played on with
  Odile and saved nothing more, and a reload gave it Pim. Its notice says "Your changes couldn't be
  saved on this device", and nothing of the other tab.
- **A gift's forecast for the next crisis may not last until that crisis,** since a dilemma comes
  between them. In the save below, pick Tent and Bruno, and he "will if you ask" about the toll raft.
  Give it, and order the local amateurs. At the bridge he "won't agree". Of 905 such forecasts, 29
  changed, and 19 of those for the worse. The gift is for good, and the preview has no warning.

  ```json
  {"edition":"third","seed":113,"moves":[{"order":"first"},"carry_on","keep_quiet","carry_on",{"spend":{"visit":"odile"}}]}
  ```

- **The show takes the page away from someone who is reading the programme.** On a phone 390 pixels
  wide, scroll down it during act one. When the act ends, the page jumps to the top. "Pause" would
  have held it, but was more than a screen away.
- **"Pause" holds only its own window.** With the show in view in a second one, the paused window
  moves on to the next act, and its button still says "Play".
