# Reviews

## 2027-01-09, of ad26262

One small bug, in the layout. I found none in the money, the favors or the saves.

### What I tried

All of it was on the released page, in Chromium.

- 225 random games, of about 7,800 moves, beside a model that I wrote apart from the project. They
  had 333 presses of "Share it out", 335 Undos, reloads, shares at and a cent past each limit, and
  105 third dinners. The shares, moods, flashbacks, circles, guests and saves all agreed, and every
  ending's buttons were in view at 1366 by 768.
- Odd amounts, such as `12.345`, `1,50`, `-0` and 23 nines, a half-typed one during "Share it out",
  and a sorted check.
- Double clicks on sharing it out, paying, going on, going back and Start over. Two tabs, with one
  going on a year while the other asked whether to play again.
- Saves that were cut short, broke the rules or had 500 moves, full storage, and a killed browser.
- The first dinner's sixteen flashbacks at nine sizes of phone.

### Bug

**1. On a phone that's held sideways, a flashback's last choices are out of view.**

- Input: at 844 by 390, in a new game, ask Priya for $30.
- Right answer: all three choices show. README.md says "On a phone, all of a flashback's choices
  stay in view", as the owner asked.
- What it did: only the two that spend the favor show. "Let it lie" runs from 370 to 445 pixels
  down, and the dialog ends at 373. Scrolling the dialog reaches it. With all sixteen favors up and
  the secrets told, every flashback has a choice cut off, at that size and at 932 by 430. All were
  in view at 667 by 375, at 740 by 360, and at five upright sizes from 320 by 568 up.

### For the owner to decide

README.md names these gaps, and each could hurt a player.

1. **"Share it out" can turn a good ending into dining alone,** since it ignores threads and can
   end a treat. Unlike a mention, it shows no forecast first. The seats do say "Adrift" afterward,
   and Undo takes it back, but the check still says "That's enough".
   - First dinner: ask Priya for $34.15, June $67.02, Theo $15 and Dee $60.48. Tell the coat, ask
     Marcus for $107.76, and cancel the van's circle. Ask Gus for $63.78, Noor $45.03 and Felix
     $94.09. Share it out, pay and go on.
   - Second: ask Priya for $35.62, Theo $35.42, Dee $82.48 and Theo $55.42, and mention the couch
     for $50. Paying now brings seven to the table. Sharing it out first raises Theo from $5.42 to
     $20.16, and the ending is "A table for one".
2. **A killed browser loses the last moves without a word.** I asked three friends for $10 and
   killed it. It opened again on a new evening, with no notice.
3. **Two tabs that move in the same instant lose one move,** also without a word. One asked Dee for
   $20 and the other Gus, and both then showed only Gus's. It took a script to time that.
