// A save is only an edition, a seed and some moves, so it replays by the code's numbers. These
// tests hold each edition's numbers as people's saves were made with them. If one fails, your
// change would alter seasons that are under way, so don't update it: see "Adding an edition" in
// README.md.
import codec
import json
import sha256
import ../rules/cast { Performer }
import ../rules/dilemma { Dilemma }
import ../rules/edition { Edition }
import ../rules/fortunes { Effect }
import ../rules/samples { levels }
import ../rules/troupe { Troupe, pairs }
import ./finale
import ./matters
import ./players { Player, play_through }
import ./saves { Golden, golden, season_of }
import ./script { script_for }
import ./towns { Town }

const ledger: [u8] = embed "golden/ledger.txt"

fn terms(effect: Effect) -> Text { "{effect.cash} {effect.renown} {effect.spirits}" }

fn ledger_lines(dilemma: Dilemma) -> List<Text> {
  plans = dilemma.plans.map(plan => {
    powers = plan.needs().map(power => power.name).join(" ")
    aims = plan.aims.map(aim => aim.name).join(" ")
    "{powers} | {aims} | {terms(plan.outcome.effect)}"
  })

  plans + ["deadlock | {terms(dilemma.deadlock.effect)}"]
}

fn every_dilemma() -> List<Dilemma> {
  matters.all + Town.all.map(town => town.crisis()) + finale.acts
}

// The ledger is the first edition's, and this says how each of its lines reads in the others.
fn line_in(edition: Edition, line: Str) -> Text {
  [powers, aims, effects] = line.split_text(" | ").list() else return line
  match edition {
    :second | :third if effects.starts_with("-") and not powers.contains("purse") =>
      "{powers} purse | {aims} | {effects}"
    :first | :second | :third => line
  }
}

test "in each edition, every plan has the powers, aims and effects that it was saved with" {
  edition = each(Edition.all)
  written =
    ledger.utf8_lossy().lines().filter(line => not line.is_blank() and not line.starts_with("#"))
  lines = written.map(line => line_in(edition, line))
  expect lines.size == 4 * every_dilemma().size
  for at, dilemma in every_dilemma() {
    expect ledger_lines(edition.amend(dilemma)).join("\n") == lines[4 * at..4 * at + 4].join("\n")
  }
}

// Everyone's trust, then their hearts, then each pair's bond.
fn feelings(troupe: Troupe) -> Text {
  trusts = Performer.all.map(who => "{troupe.trust(who)}")
  hearts = Performer.all.map(who => "{troupe.hearts(who)}")
  bonds = pairs().map(((one, other)) => "{troupe.bond(one, other)}")
  [trusts, hearts, bonds].map(row => row.join(" ")).join(" | ")
}

test "a seed draws the matters that it always has" {
  drawn = [0, 5, 359_800, 999_999].map(
    seed => script_for(seed).filter_map(dilemma => matters.all.find(dilemma))
  )
  expect drawn == [
    [7, 9, 3, 6, 1, 11, 8, 4],
    [3, 7, 8, 10, 2, 0, 9, 11],
    [7, 11, 1, 9, 2, 6, 8, 4],
    [3, 1, 10, 9, 5, 0, 2, 6],
  ]
}

test "the troupe starts with the aims, wishes and feelings that it was saved with" {
  natures =
    Performer.all.map(who => "{who.loves.name} {who.likes.name} {who.hates.name} {who.wish.name}")
  expect natures == [
    "daring novelty caution bill",
    "caution generosity daring safety",
    "thrift caution generosity purse",
    "generosity tradition thrift purse",
    "tradition daring novelty bill",
    "novelty thrift tradition safety",
  ]
  expect feelings(Troupe()) == "1 1 1 1 1 1 | 0 0 0 0 0 0 | 1 0 0 -2 1 0 2 0 -1 -1 1 0 0 0 -1"
}

// The gauges after each meeting of a whole save, and the feelings that it ends with.
data Replay { save: Golden, gauges: List<Text>, feelings: Text }

const replays: List<Replay> = [
  Replay {
    save: :triumph,
    gauges: [
      "6 7 9", "6 10 9", "6 11 8", "5 14 9", "5 14 9", "3 16 12", "6 15 11", "7 16 12", "9 17 10",
      "10 19 10", "8 19 13", "10 20 13", "13 20 12", "14 20 12", "16 19 12", "15 19 14", "13 18 13",
      "14 18 14", "14 16 12", "15 17 14",
    ],
    feelings: "5 5 5 0 5 4 | 1 0 2 0 3 0 | 1 0 0 -2 1 -1 2 1 -2 -2 1 0 0 0 -1",
  },
  Replay {
    save: :muddle,
    gauges: [
      "6 6 7", "8 6 6", "4 6 9", "3 6 9", "1 6 9", "4 5 6", "3 7 4", "1 10 4", "1 11 2", "2 13 2",
      "1 14 2", "3 15 2", "4 15 1", "3 14 0", "4 14 0", "6 13 0", "8 13 0", "9 16 0", "9 19 0",
      "10 20 2",
    ],
    feelings: "4 3 5 0 5 1 | 0 0 0 1 0 0 | 2 1 -1 -2 1 0 2 0 -2 -1 1 2 2 0 -1",
  },
  Replay {
    save: :second_triumph,
    gauges: [
      "6 7 9", "6 10 9", "6 11 8", "5 14 9", "5 14 9", "3 16 12", "6 15 11", "7 16 12", "9 17 10",
      "10 19 10", "8 19 13", "10 20 13", "13 20 12", "14 20 12", "16 19 12", "15 19 14", "14 20 17",
      "14 19 18", "14 20 20", "13 19 18",
    ],
    feelings: "4 5 4 2 5 4 | 0 0 1 2 3 0 | 0 0 0 -2 2 0 2 1 -2 -2 1 0 0 0 -1",
  },
  Replay {
    save: :second_muddle,
    gauges: [
      "6 6 7", "8 6 6", "4 6 9", "3 6 9", "1 6 9", "4 5 6", "3 7 4", "1 10 4", "1 11 2", "2 13 2",
      "1 14 2", "3 15 2", "4 15 1", "3 14 0", "4 14 0", "4 16 1", "7 16 0", "8 19 0", "8 20 0",
      "9 20 2",
    ],
    feelings: "3 4 5 1 5 1 | 1 0 0 1 0 1 | 2 1 -1 -2 1 2 2 0 -2 -1 1 0 2 0 -1",
  },
  Replay {
    save: :third_encore,
    gauges: [
      "8 7 7", "8 10 7", "5 11 9", "4 14 10", "3 17 8", "6 16 5", "6 18 4", "7 19 5", "6 19 7",
      "7 20 7", "9 20 7", "11 20 7", "12 19 8", "10 19 11", "11 18 11", "11 20 12", "11 20 15",
      "12 20 15", "12 20 17", "13 20 19",
    ],
    feelings: "3 4 1 4 5 2 | 2 0 0 2 2 1 | 1 0 0 -2 1 0 2 0 -2 -2 1 0 0 0 -1",
  },
  Replay {
    save: :third_rehearsed,
    gauges: [
      "7 6 6", "6 4 5", "2 3 5", "0 2 4", "0 2 3", "0 2 1", "0 1 0", "0 0 0", "1 0 0", "0 0 0",
      "1 1 0", "0 0 0", "0 0 1", "0 0 0", "0 0 0", "2 0 0", "0 0 0", "1 0 1", "1 3 0", "0 3 1",
    ],
    feelings: "5 2 3 0 0 4 | 0 0 0 0 0 2 | -1 0 0 -2 1 0 2 -1 -2 -2 1 0 0 0 -1",
  },
]

test "a whole save of each edition replays as it was played" {
  replay = each(replays)
  season = season_of(golden(replay.save))
  expect season.phase == :over
  expect season.meetings.map(meeting => levels(meeting.fortunes_after())) == replay.gauges
  expect feelings(season.troupe) == replay.feelings
}

// Stands for every move, verdict, gauge and feeling in twenty seasons of each kind of player.
fn digest_of_seasons(edition: Edition) -> Text {
  var record = ""
  for player in [Player.careless, :bossy, :thoughtful] {
    for seed in 0..20 {
      journal = play_through(seed, player, edition: edition)
      season = season_of(journal)
      record.add(json.encode(journal))
      for meeting in season.meetings {
        record.add(if meeting.verdict() is :carried(choice) { choice.name } else { "deadlock" })
        record.add(" {levels(meeting.fortunes_after())} {feelings(meeting.troupe)}\n")
      }

      record.add(feelings(season.troupe))
    }
  }

  codec.hex(sha256.sha256(record)).first_bytes(16)
}

test "many seasons of each edition play out as they always have" {
  set_time_limit(120s)
  (edition, digest) = each(
    (Edition.first, "db79c322deda22ff"),
    (Edition.second, "c455dd453a850929"),
    (Edition.third, "13c5260f6386c04c"),
  )
  expect digest_of_seasons(edition) == digest
}
