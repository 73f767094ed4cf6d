// A list of the feelings that have changed.
import ../rules/troupe { Change }
import ./gauges { signed }

pub view Changes(changes: [Change]) {
  <ul class="changes" aria-label="Feelings">
    for i, change in changes key i {
      (words, amount) = describe(change)
      <li class.loss={amount < 0}>"{words} " <b>{signed(amount)}</b></li>
    }
  </ul>
}

fn describe(change: Change) -> (Text, Int) {
  match change {
    :trust(who, amount) => ("{who.label}'s trust", amount)
    :hearts(who, amount) => ("{who.label}'s hearts", amount)
    :bond(one, other, amount) => ("{one.label} and {other.label}'s bond", amount)
  }
}
