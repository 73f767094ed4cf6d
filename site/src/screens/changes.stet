// A list of the feelings that have changed.
import ../rules/troupe { Change, Troupe }
import ./gauges { signed }

pub view Changes(before: Troupe, after: Troupe) {
  <ul class="changes" aria-label="Feelings">
    for i, change in after.changes_since(before) key i {
      (words, amount) = describe(change)
      <li class.loss={amount < 0}>"{words} " <b>{signed(amount)}</b></li>
    }
  </ul>
}

fn describe(change: Change) -> (Text, Int) {
  match change {
    :trust(who, amount) => ("{who.label}'s trust", amount)
    :hearts(who, amount) => ("{who.label}'s hearts", amount)
    :bond(one, other, amount) => ("{one.label} and {other.label}'s bond", amount)
  }
}
