// Your parting words, and then the final show, which plays by itself.
import icons { Icon }
import ../game
import ../rules/cast { Aim }
import ../rules/dilemma { Choice }
import ../rules/meeting { Meeting }
import ../rules/programme { Programme }
import ../story/endings { parting_words }
import ./foresight { Foresight }
import ./listings { Listings }
import ./minutes { Motions, Result }
import ./parts { Heading, MoveButton }

const seconds_per_act = 30

// This outlasts each act's screen, so that a paused show stays paused.
var is_paused = false

// Undo goes back to the last word, and the show that follows is a new one.
task end_the_pause_with_its_show {
  restart on game.journal.seed, game.season.phase == :farewell

  @is_paused = false
}

pub view Farewell(programme: Programme, place: Str) {
  <Heading kicker={place} title="One last word"/>
  <p class="prose">
    "Your hands are empty. At the tent flap they ask if you've any advice, and there's time for one sentence. It will count toward every plan with that aim, as far as each of them trusts you."
  </p>
  <div class="picker sayings" role="group" aria-label="Parting words">
    for aim in Aim.all {
      <button
        aria-label="{aim.label}: {parting_words(aim)}"
        aria-pressed={programme.last_word == aim}
        on.click={game.pick_last_word(aim)}
      >
        <q>{parting_words(aim)}</q>
        <small>{aim.label}</small>
      </button>
    }
  </div>
  <div class="preview" role="status">
    if programme.last_word is some(aim) {
      <Foresight season={programme.season} move={:part_with(aim)}/>
    }
  </div>
  <footer class="actions">
    if programme.last_word is some(aim) {
      <MoveButton move={:part_with(aim)} class="primary">"Say it, and take your seat"</MoveButton>
    } else {
      <button class="primary" disabled>"Choose your words"</button>
    }
  </footer>
  <h2>"The programme"</h2>
  <Listings programme={programme}/>
}

// The show waits for a player who has gone to another tab, or has a dialog open over it.
fn is_in_view() -> Bool {
  Window.is_visible() and Window.find("dialog[open]", "").is_empty()
}

pub view Performance(meeting: Meeting, parting: Aim) {
  var seconds = 0

  task play_on {
    run while not @is_paused

    while @seconds < seconds_per_act {
      await sleep(1s)
      if is_in_view() { @seconds += 1 }
    }

    game.play(:carry_on)
  }

  <Heading
    kicker="Row C · You told them: “{parting_words(parting)}”"
    title={meeting.dilemma.title}
  />
  <p class="prose">{meeting.dilemma.story}</p>
  for choice in Choice.all {
    if meeting.is_affordable(choice) { continue }
    <p class="aside unpaid">
      "“{meeting.plan(choice).label}” can't be paid for, so it's left out."
    </p>
  }
  <Motions meeting={meeting}/>
  <Result meeting={meeting}/>
  <footer class="actions">
    <progress aria-label="Time gone in this act" value={@seconds} max={seconds_per_act}></progress>
    <button on.click={@is_paused = not @is_paused}>
      if @is_paused { <Icon name={icons.play}/> "Play" } else { <Icon name={icons.pause}/> "Pause" }
    </button>
    <MoveButton move={:carry_on} class="primary">"Applaud"</MoveButton>
  </footer>
}
