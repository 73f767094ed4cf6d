// Small pieces that several screens use.
import ../game
import ../rules/cast { Performer }
import ../rules/season { Move }

// The heading takes the focus, so that a keyboard or a screen reader starts each screen at its top.
pub view Heading(kicker: Str, title: Str) {
  <hgroup>
    <p class="kicker">{kicker}</p>
    <h2 tabindex="-1" autofocus>{title}</h2>
  </hgroup>
}

pub view MoveButton(move: Move, children: view(), ...button) {
  <button ... on.click={game.play(move)}>children()</button>
}

// Joins names as in "Zofia, Pim and Kit".
pub fn in_words(names: [Str]) -> Text {
  match names {
    [] => ""
    [only] => only
    else => "{names[..names.size - 1].join(", ")} and {names[names.size - 1]}"
  }
}

pub fn names_of(people: [Performer]) -> Text { in_words(people.map(who => who.label)) }

expect in_words(["Pim"]) == "Pim"
expect in_words(["Zofia", "Pim", "Kit"]) == "Zofia, Pim and Kit"
