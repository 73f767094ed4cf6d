// What the performers say.
import ../rules/cast { Performer }
import ../rules/opinion { Reason }

pub table remark(who: Performer, reason: Reason) -> Str {
  :zofia  | :passion      => "Oh, yes. My hands have gone all tingly."
  :zofia  | :liking       => "Nobody's done it before? Then I'm in."
  :zofia  | :friendship   => "If they're jumping, I'm jumping."
  :zofia  | :trust        => "You've never told me to let go too soon. All right."
  :zofia  | :favour       => "For you, old man. Don't tell anyone."
  :zofia  | :promise      => "I said I'd be there. A flyer always is."
  :zofia  | :distaste     => "Why not wrap us in flannel and post us home?"
  :zofia  | :feud         => "I might have. Then I saw who else was in it."
  :zofia  | :indifference => "Sorry, I stopped listening."
  :bruno  | :passion      => "Everybody goes home in one piece. I like it."
  :bruno  | :liking       => "It is a kind thing. I will carry the heavy end."
  :bruno  | :friendship   => "My friend lifts, so I lift."
  :bruno  | :trust        => "I am not sure. But you are sure, so."
  :bruno  | :favour       => "You ask me with that face. Yes. Put the face away."
  :bruno  | :promise      => "I gave my word. I do not put it down."
  :bruno  | :distaste     => "No. I have seen one person fly this year."
  :bruno  | :feud         => "I do not hold a rope for that one."
  :bruno  | :indifference => "I see no reason to get up."
  :odile  | :passion      => "I see a tall, dark surplus."
  :odile  | :liking       => "The cards show nothing dreadful, for once."
  :odile  | :friendship   => "The scheme is so-so, but the company is sound."
  :odile  | :trust        => "You have been right before. I keep a list."
  :odile  | :favour       => "Very well. I'm entering it under 'sentiment'."
  :odile  | :promise      => "A promise is a debt, and I pay mine."
  :odile  | :distaste     => "I needn't look in the crystal. I've looked in the cash box."
  :odile  | :feud         => "I foresee a falling-out, and I'm saving time."
  :odile  | :indifference => "The spirits are not interested, and nor am I."
  :pim    | :passion      => "Think of their faces! Oh, let's."
  :pim    | :liking       => "My old dad would have done just that."
  :pim    | :friendship   => "Where my pals go, I fall over."
  :pim    | :trust        => "You say it's a good idea, guv, and I'm only a clown."
  :pim    | :favour       => "For you I'd take a pie with the tin on."
  :pim    | :promise      => "I crossed my heart, and not even my fingers."
  :pim    | :distaste     => "Counting pennies. There's not a laugh in it."
  :pim    | :feud         => "This smile is painted on, you know."
  :pim    | :indifference => "Honk. That's a no."
  :renata | :passion      => "That is how it is properly done."
  :renata | :liking       => "It has dash. One does like dash."
  :renata | :friendship   => "One stands by one's friends."
  :renata | :trust        => "I defer to the ringmaster. It is a habit."
  :renata | :favour       => "Since it is you who ask, I shall not have heard myself agree."
  :renata | :promise      => "One gave one's word. There it ends."
  :renata | :distaste     => "Five generations of my family are turning in the saddle."
  :renata | :feud         => "Not in that company."
  :renata | :indifference => "I fail to see the point."
  :kit    | :passion      => "Brilliant! I've already started."
  :kit    | :liking       => "Cheap, and I've got the parts."
  :kit    | :friendship   => "Good crew. That's most of any machine."
  :kit    | :trust        => "Doesn't work on paper. But you say so, boss."
  :kit    | :favour       => "Go on, then. Only because it's you."
  :kit    | :promise      => "I promised. That bit's welded."
  :kit    | :distaste     => "We did that last year. And in 1850."
  :kit    | :feud         => "Those two parts don't fit, and I'm one of them."
  :kit    | :indifference => "Does any of it go bang? Then no."
}

pub table thanks(heir: Performer, is_wished_for: Bool) -> Str {
  :zofia  | true  => "Mine? Then everything's going to be higher."
  :zofia  | false => "It isn't what I'd have picked, but I've never dropped anything yet."
  :bruno  | true  => "Now I will sleep. No. Now I will never sleep. Thank you."
  :bruno  | false => "It is heavier than it looks. Good."
  :odile  | true  => "I foresaw this. I have still had to sit down."
  :odile  | false => "You'll want a receipt."
  :pim    | true  => "Me? With the money? Oh, we're going to have a lovely time."
  :pim    | false => "Nobody's ever handed me a thing that didn't squirt."
  :renata | true  => "At last. I have had the running order drafted for eleven years."
  :renata | false => "I shall keep it exactly as you left it, only straighter."
  :kit    | true  => "So if I say it's safe, it's safe? That saves so much time."
  :kit    | false => "Can I take it apart? Only to see."
}
