// Who the friends are now, and what they say about their shares.
import ../rules/feelings { Mood }
import ../rules/friends { Friend }
import ../rules/years { Year }

pub table these_days(friend: Friend, year: Year) -> Str {
  :priya | :second or :third => "A judge now. Has overruled the salad."
  :theo  | :second or :third => "Has work again, and is careful with it."
  _      | _                 => at_first(friend)
}

pub table remark(friend: Friend, mood: Mood, year: Year) -> Str {
  :theo  | :broke  | :second or :third => "The job’s real, but it isn’t much. I can do forty."
  :priya | :fed_up | :second or :third => "It was one lasagna. And I have a very long memory."
  _      | _       | _                 => usual_remark(friend, mood)
}

table at_first(friend: Friend) -> Str {
  :you    => "Good at math, and never allowed to forget it."
  :dee    => "Runs a moving company. Keeps receipts."
  :marcus => "Sells software. Picked the restaurant."
  :priya  => "A judge now. Ordered a salad on purpose."
  :theo   => "Says that work is fine, a little too quickly."
  :june   => "Teaches poetry. Nobody tells her anything."
  :gus    => "Tunes pianos. Still has photos of the cat."
  :noor   => "A night nurse. Notices everything."
  :felix  => "Between bands. Ordered the oysters anyway."
}

table usual_remark(friend: Friend, mood: Mood) -> Str {
  :theo   | :broke       => "I was laid off in October. I’ve got fifteen dollars on me."
  :felix  | :broke       => "So, funny thing. This card stops at seventy-five."
  _       | :broke       => "I honestly don’t have that much this month."
  _       | :waiting     => "Go on, then. What do I owe?"
  _       | :treated     => "That can’t be right. Fine, but the next one’s on me."
  :dee    | :content     => "That’s what I made it, too."
  :dee    | :grumbling   => "I’ll pay it. I’m also writing it down."
  :dee    | :fed_up      => "After everything I’ve hauled for you people?"
  :marcus | :content     => "Worth it for the Barolo."
  :marcus | :grumbling   => "You all had a sip of that wine, you know."
  :marcus | :fed_up      => "So I’m just the wallet. Good to know."
  :priya  | :content     => "I find that reasonable."
  :priya  | :grumbling   => "I’d like my objection noted."
  :priya  | :fed_up      => "I had a salad. And I have a very long memory."
  :theo   | :content     => "Yeah. Yeah, I can do that. Thanks."
  :theo   | :grumbling   => "Sure. I can walk home."
  :theo   | :fed_up      => "I thought we weren’t counting."
  :june   | :content     => "Lovely. Is there more bread?"
  :june   | :grumbling   => "Were the scallops made of something?"
  :june   | :fed_up      => "I’m going to write a poem about this."
  :gus    | :content     => "Cheap, for two tiramisu."
  :gus    | :grumbling   => "Hmph. A little sharp, that."
  :gus    | :fed_up      => "I’ve carried enough for this table."
  :noor   | :content     => "That’s fine. You look tired."
  :noor   | :grumbling   => "It was only a mint tea, but all right."
  :noor   | :fed_up      => "I swapped a shift to be here."
  :felix  | :content     => "You’re a genius. I’ve always said so."
  :felix  | :grumbling   => "Is that with the musician’s discount?"
  :felix  | :fed_up      => "Wow. This is how the band broke up."
  :you    | _            => ""
  _       | :away        => ""
  _       | :gone_fed_up => ""
  _       | :gone_broke  => ""
}
