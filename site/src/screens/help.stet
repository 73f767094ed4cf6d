// The rules of the season in hand, in a dialog.
import widgets/dialog
import ../art/balloons { Token }
import ../rules/cast { Power }
import ../rules/edition { Edition }
import ../rules/fortunes { goal_level }
import ../rules/night { fair_load, renown_per_coin, wages }
import ../rules/opinion { favour_weight, hate_weight, like_weight, love_weight, promise_weight }
import ../story/towns { Town }
import ./gauges { signed }
import ./parts { in_words }

pub view Help(edition: Edition, on.close) {
  <dialog.Dialog class="help" aria-label="How to play" on.close={on.close()}>
    <h2 tabindex="-1" autofocus>"How to play"</h2>
    <p>
      "Each town has two dilemmas, an evening and a gift. Try to end the final show with {goal_level} or more on all three gauges."
    </p>
    <p>
      "The tour goes to {in_words(Town.all.map(town => town.label))}. The final show comes after those."
    </p>
    <h3>"Getting a plan carried"</h3>
    <p>
      "A plan needs a yes from the holder of every power on it. You can "
      <b>"order"</b>
      " it while you hold the first of those, and it's heard first. After that you can only "
      <b>"advise"</b>
      " it, and whoever is keenest on their own plan speaks first. If two are equally keen, the plan that's listed higher is heard first. The first plan with every yes is carried out."
    </p>
    <p>
      if edition.guards_the_purse() {
        "Every plan that costs cash needs the purse. Wages need nobody's consent, and nor does the cost of a deadlock, when nothing is agreed."
      } else {
        "This season began under earlier rules, so a plan that costs cash needs the purse only if it lists it."
      }
    </p>
    <h3>"How a holder decides"</h3>
    <p>"They add these up, and say yes if the total is above zero."</p>
    <ul>
      <li>
        <b>"Aims: "</b>
        "{signed(love_weight)} for the one they love, {signed(like_weight)} for the one they like, and {signed(hate_weight)} for the one they hate."
      </li>
      <li><b>"Bonds: "</b>"from −2 to +2, with each other performer whose yes is needed."</li>
      <li><b>"Trust: "</b>"up to +5, if you back the plan."</li>
      <li>
        <b>"A favour: "</b>
        "{signed(favour_weight)} if you plead, and they have a heart for you. A plea is heard first, and spends a heart with each of the plan's holders."
      </li>
      if edition.has_rehearsals() {
        <li>
          <b>"A promise: "</b>
          "{signed(promise_weight)} in the final show, if they promised that plan at a rehearsal. They may still say no."
        </li>
      }
    </ul>
    <h3>"How feelings change"</h3>
    <ul>
      <li>
        "When a plan that you backed is carried, those it suits well trust you more, and those it offends trust you less."
      </li>
      <li>"When you leave it to them and they agree, they grow closer, and trust you more."</li>
      <li>"Whoever blocks a performer's plan loses ground with them, and that includes you."</li>
    </ul>
    <h3>"Each night"</h3>
    <p>
      "The house pays 1 cash for every {renown_per_coin} renown, and wages are {wages}. Each power that a performer holds beyond {fair_load} costs 1 spirits."
    </p>
    <p>"There's no debt: what an empty cash box can't pay of wages or a deadlock is forgiven."</p>
    <RulesOfTheShow edition={edition}/>
    <Undoing edition={edition}/>
    <h3>"The powers"</h3>
    <ul class="scopes">
      for power in Power.all {
        <li>
          <Token power={power}/>
          <span>
            <b>"{power.label}: "</b>
            {power.scope}
            if power == :purse and not edition.guards_the_purse() { ", in the plans that list it" }
          </span>
        </li>
      }
    </ul>
    <footer class="actions">
      <button class="primary" on.click={on.close()}>"Back to the circus"</button>
    </footer>
  </dialog.Dialog>
}

view RulesOfTheShow(edition: Edition) {
  <h3>"The final show"</h3>
  <p>
    "The programme lists its four acts, and how each holder would vote as things stand. Your last word adds their trust to every plan with its aim. Before you confirm an evening, a gift or a last word, you see each forecast that it would change."
  </p>
  if edition.has_rehearsals() {
    <p>
      "In place of a visit or a supper, you may "
      <b>"rehearse"</b>
      " one plan of one act. Each of its holders who has a heart, and hasn't yet promised it, spends one heart and promises. Someone has to. In the show that plan is heard first, if it can be paid for."
    </p>
    <p>
      "An act keeps its one rehearsed plan for good. A promise belongs to the person, so a later heir hasn't made it, but you can rehearse the plan again."
    </p>
  }
  if edition.has_an_encore() {
    <p>
      "Ending with {goal_level} or more on all three gauges is a triumph. If every act also carried its first plan, which the programme marks, you earn an "
      <b>"encore"</b>
      "."
    </p>
  }
}

view Undoing(edition: Edition) {
  <h3>"A slip of the thumb"</h3>
  <p>
    <b>"Undo"</b>
    " goes back to just before your latest choice, and all that came of it goes too. Press it again to go back one more. It costs nothing, and there's no redo. An answer to a request for your consent is a choice, and so is your last word, but “Carry on” and “Applaud” aren't."
  </p>
  <p>
    if edition.has_rehearsals() {
      "A gift or a rehearsal is for good, so Undo can't go back past one."
    } else {
      "A gift is for good, so Undo can't go back past one."
    }
  </p>
}
