import ../rules/samples { allowed_moves }
import ./players { play_through }
import ./saves { season_of, steps_of }

test "a move is recorded only if it's allowed, and the journal is as the player saw it" {
  opening = Journal { seed: 1 }
  var journal = copy opening
  journal.record(opening, :carry_on)
  journal.record(opening, :keep_quiet)
  expect journal.record(opening, :carry_on) fails Outdated {}
  expect journal.moves == [Move.keep_quiet]
}

test "a save that breaks the rules can't be read" {
  fair = Journal { seed: 1, moves: [:keep_quiet] }
  expect read_journal(json.encode(fair)) == fair
  expect read_journal(json.encode(Journal { seed: 1, moves: [:give(:purse, :pim)] })) is none
}

test "a save is of the edition that it names, or of the first if it names none" {
  expect read_journal(`{"seed":1}`)?.edition == :first
  expect read_journal(`{"edition":"first","seed":1}`)?.edition == :first
  expect read_journal(`{"edition":"second","seed":1}`)?.edition == :second
  expect read_journal(`{"edition":"third","seed":1}`)?.edition == :third
  for unknown in [`"ninth"`, `""`, "2", "null"] {
    expect read_journal("\{\"edition\":{unknown},\"seed\":1}") is none
  }
}

test "a save with a rehearsal in it can be read only in an edition that has them" {
  edition = each(Edition.all)
  moves = `[{"order":"first"},"carry_on",{"order":"first"},"carry_on",{"spend":{"visit":"bruno"}},{"give":["purse","odile"]},{"order":"third"},"carry_on",{"order":"second"},"carry_on",{"spend":{"rehearsal":["four","first"]}}]`
  save = "\{\"edition\":\"{edition.name}\",\"seed\":359800,\"moves\":{moves}}"
  expect (read_journal(save) is none) == (edition is :first | :second)
}

test "at any point of a season, an undo gives the season as it stood before the latest choice" {
  set_time_limit(120s)
  (edition, seed) = (each(Edition.all), each(3, 5))
  var journal = Journal { edition, seed }
  var earlier: (Journal, Season)? = none
  expect journal.obstacle_to_undo() == :no_choice
  for step in steps_of(play_through(seed, :careless, edition: edition)) {
    earlier = match step.move {
      :carry_on => earlier
      :give(_, _) | :spend(:rehearsal(_, _)) => none
      else => some((journal, step.before))
    }

    journal.record(copy journal, step.move)
    var undone = copy journal
    undone.undo(journal)
    (expected_journal, expected_season) = earlier else (journal, step.after)
    expect (journal.obstacle_to_undo() is none) == (earlier is not none)
    expect undone == expected_journal and undone.replay() == expected_season
    expect undone.replay()?.powers == step.after.powers
  }
}

// A tab tries a move or an undo on the save as it last saw it, however long ago that was.
type Tab = one | two | three
type Errand = look | undo | press(u8)

test "tabs that act at once change only a save that they saw, and bring no undone choice back" (
  errands: List<(Tab, Errand)>,
) {
  // Without undos, the tabs get further into the season.
  (edition, has_undos) = (each(Edition.all), each(true, false))

  // This is the save before each choice that can still be undone.
  var history = List<Journal>()
  var saved = Journal { edition, seed: 5 }
  var seen = Tab.all.map(_ => copy saved)
  for (tab, errand) in errands {
    shown = copy seen[Int(tab)]
    var expected = copy saved
    match errand {
      :look => {}
      :undo if not has_undos => continue
      :undo => {
        if shown == saved and history.pop() is some(earlier) { expected = earlier }
        saved.undo(shown) catch Outdated {} {}
      }
      :press(pick) => {
        moves = allowed_moves(season_of(shown))
        if moves.is_empty() { continue }
        move = moves[pick % moves.size]
        if shown == saved {
          if move != :carry_on { history.push(saved) }
          if move is :give(_, _) | :spend(:rehearsal(_, _)) { history.clear() }
          expected.moves.push(move)
        }

        saved.record(shown, move) catch Outdated {} {}
      }
    }

    expect saved == expected
    seen[Int(tab)] = copy saved
  }
}
