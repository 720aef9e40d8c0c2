// The words of each flashback.
import icons
import ../rules/favors { Favor, Side }

// A title is written as it would be in the middle of a sentence.
pub table title(favor: Favor) -> Str {
  :van       => "the borrowed van"
  :couch     => "the month on the couch"
  :bail      => "the bail money"
  :coat      => "the ruined coat"
  :thesis    => "the retyped thesis"
  :cat       => "the cat"
  :piano     => "the piano"
  :guitar    => "the broken guitar"
  :haircut   => "the haircut"
  :hospital  => "the night in the ER"
  :rent      => "the envelope"
  :cake      => "the wedding cake"
  :calculus  => "the calculus final"
  :airport   => "the airport run"
  :ticket    => "the last ticket"
  :goldfish  => "the goldfish"
  :tuxedo    => "the tuxedo"
  :amplifier => "the amplifier"
  :toast     => "the wedding toast"
  :lessons   => "the driving lessons"
}

pub fn heading(favor: Favor) -> Text { "T{title(favor)[1..]}" }

pub table icon(favor: Favor) -> icons.Drawing {
  :van       => icons.truck
  :couch     => icons.sofa
  :bail      => icons.siren
  :coat      => icons.wine
  :thesis    => icons.graduation_cap
  :cat       => icons.cat
  :piano     => icons.piano
  :guitar    => icons.guitar
  :haircut   => icons.scissors
  :hospital  => icons.bandage
  :rent      => icons.mail
  :cake      => icons.cake
  :calculus  => icons.sigma
  :airport   => icons.plane
  :ticket    => icons.ticket
  :goldfish  => icons.fish
  :tuxedo    => icons.shirt
  :amplifier => icons.speaker
  :toast     => icons.mic
  :lessons   => icons.traffic_cone
}

pub table caption(favor: Favor) -> Str {
  :van       => "Mill Road underpass, August"
  :couch     => "Theo’s living room, all of February"
  :bail      => "Ninth Precinct, 3 a.m."
  :coat      => "The coat pile, New Year’s Eve"
  :thesis    => "The night before it was due"
  :cat       => "“One weekend,” month eleven"
  :piano     => "The fourth floor, of five"
  :guitar    => "Open mic at the Anchor"
  :haircut   => "The kitchen, an hour before the interview"
  :hospital  => "St. Anne’s, hour nine"
  :rent      => "Outside Theo’s door, the 31st"
  :cake      => "The morning of Dee’s first wedding"
  :calculus  => "The library, closing time"
  :airport   => "Route 9, four in the morning"
  :ticket    => "Outside the Orpheum, in the rain"
  :goldfish  => "June’s room, the day she got back"
  :tuxedo    => "Behind the Grand Hotel, ten to eight"
  :amplifier => "Gus’s garage, the first chord"
  :toast     => "Priya’s sister’s wedding, after the soup"
  :lessons   => "The mall parking lot, the sixth Sunday"
}

pub table story(favor: Favor) -> Str {
  :van       => "Marcus borrowed Dee’s van for an hour. The van was nine feet tall. The bridge, as the sign explained, was eight."
  :couch     => "Priya left a fiancé and a lease on the same night. Theo handed her a blanket, and didn’t ask one question for a month."
  :bail      => "Felix went swimming in the mayor’s fountain. Priya bailed him out with the money that she’d saved for the bar exam."
  :coat      => "Dee wore June’s camel coat without asking, and met a full glass of red. She put it back at the bottom of the pile."
  :thesis    => "June’s laptop died with the only copy in it. Marcus typed ninety pages back in from her printouts while she slept."
  :cat       => "Noor asked Gus to mind her cat for a weekend, and then took a job abroad. Gus is allergic to cats."
  :piano     => "Gus found a free piano. Eight friends promised to help carry it up, and Noor was the one who came."
  :guitar    => "Gus borrowed Felix’s guitar for one song, and got carried away by the ending."
  :haircut   => "Theo had a job interview, and hair like a haystack. Dee had the kitchen scissors and a mixing bowl."
  :hospital  => "Noor broke her ankle on the ice. Felix missed his own gig to sit with her, and did the voices for every magazine."
  :rent      => "Theo was about to be evicted when Noor slid a month of tips under his door. For twenty years he has thanked his aunt."
  :cake      => "The bakery lost Dee’s order. Priya, who had never baked, built three tiers overnight from a library book."
  :calculus  => "Marcus needed a C to graduate. You explained the chain rule eleven times, and once with breadsticks."
  :airport   => "You drove Felix to the airport through a blizzard. His flight turned out to be the following day."
  :ticket    => "There was one ticket to the farewell show. Felix said that he’d seen them already, and listened from the sidewalk."
  :goldfish  => "You were minding June’s goldfish, Keats. The fish that she came home to was very like Keats. Theo drove you to the shop."
  :tuxedo    => "Marcus had a gala full of customers, and nothing to wear. Gus handed over his recital tuxedo, and waited in the alley for three hours."
  :amplifier => "Felix wondered whether the dial on Gus’s old amplifier really went all the way round. It did, once."
  :toast     => "Priya stood up to toast her sister, and forgot every word. June wrote new ones on napkins, and passed them up from under the table."
  :lessons   => "Noor had failed her test twice. Marcus gave up six Sundays, eleven cones and most of a clutch."
}

// Why each of the two puts the value on it that they do.
pub table opinion(favor: Favor, side: Side) -> Str {
  :van       | :giver => "It rained inside that van for six years."
  :van       | :taker => "It had a sunroof afterward. People pay for those."
  :couch     | :giver => "The couch was there anyway."
  :couch     | :taker => "It was the month that my life turned around."
  :bail      | :giver => "I sat the bar a year late."
  :bail      | :taker => "They’d have let me out by Monday."
  :coat      | :giver => "That old thing? It was from a thrift shop."
  :coat      | :taker => "It was cashmere. I still dream about it."
  :thesis    | :giver => "Ninety pages. On commas."
  :thesis    | :taker => "He even fixed chapter three."
  :cat       | :giver => "I sneezed for a year."
  :cat       | :taker => "He cried when I took her back."
  :piano     | :giver => "It was good exercise."
  :piano     | :taker => "That piano is why I have a trade."
  :guitar    | :giver => "It was practically vintage."
  :guitar    | :taker => "It was practically plywood."
  :haircut   | :giver => "Ten minutes. I’d been dying to."
  :haircut   | :taker => "I got the job."
  :hospital  | :giver => "Nobody was coming to that gig."
  :hospital  | :taker => "That’s the night I decided on nursing."
  :rent      | :giver => "I’d had a good month for tips."
  :rent      | :taker => "I’d have been sleeping in my car."
  :cake      | :giver => "Mostly eggs. So many eggs."
  :cake      | :taker => "It outlasted the marriage."
  :calculus  | :giver => "Honestly, I enjoyed it."
  :calculus  | :taker => "C plus, baby."
  :airport   | :giver => "Eighty miles, at fifty cents a mile."
  :airport   | :taker => "I did bring the doughnuts."
  :ticket    | :giver => "I had not seen them already."
  :ticket    | :taker => "They skipped the good song."
  :goldfish  | :giver => "I did wonder why he got smaller."
  :goldfish  | :taker => "She wrote that fish a sonnet."
  :tuxedo    | :giver => "It was a warm night, for November."
  :tuxedo    | :taker => "I made my first sale in that jacket."
  :amplifier | :giver => "It always hummed a little flat."
  :amplifier | :taker => "I looked up what they go for. Don’t."
  :toast     | :giver => "It hardly even scanned."
  :toast     | :taker => "My mother has the napkins framed."
  :lessons   | :giver => "All I did was shout about the brake."
  :lessons   | :taker => "I did the opposite of him, and passed."
}
