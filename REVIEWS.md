# Reviews

## 2027-01-09, of ad26262

One small bug, in the layout. I found none in the money, the favors or the saves.

### What I tried

All of it was on the released page, in Chromium.

- 225 random games, of about 7,800 moves, beside a model that I wrote apart from the project. They
  had 333 presses of "Share it out", 335 Undos, reloads, shares at and a cent past each limit, and
  105 third dinners. The shares, moods, flashbacks, circles, guests and saves all agreed, and every
  ending's buttons were in view at 1366 by 768.
- Odd amounts, such as `12.345`, `1,50`, `-0` and 23 nines, a half-typed one during "Share it out",
  and a sorted check.
- Double clicks on sharing it out, paying, going on, going back and Start over. Two tabs, with one
  going on a year while the other asked whether to play again.
- Saves that were cut short, broke the rules or had 500 moves, full storage, and a killed browser.
- The first dinner's sixteen flashbacks at nine sizes of phone.

### Bug

**1. On a phone that's held sideways, a flashback's last choices are out of view.**

- Input: at 844 by 390, in a new game, ask Priya for $30.
- Right answer: all three choices show. README.md says "On a phone, all of a flashback's choices
  stay in view", as the owner asked.
- What it did: only the two that spend the favor show. "Let it lie" runs from 370 to 445 pixels
  down, and the dialog ends at 373. Scrolling the dialog reaches it. With all sixteen favors up and
  the secrets told, every flashback has a choice cut off, at that size and at 932 by 430. All were
  in view at 667 by 375, at 740 by 360, and at five upright sizes from 320 by 568 up.

### For the owner to decide

README.md names these gaps, and each could hurt a player.

1. **"Share it out" can turn a good ending into dining alone,** since it ignores threads and can
   end a treat. Unlike a mention, it shows no forecast first. The seats do say "Adrift" afterward,
   and Undo takes it back, but the check still says "That's enough".
   - First dinner: ask Priya for $34.15, June $67.02, Theo $15 and Dee $60.48. Tell the coat, ask
     Marcus for $107.76, and cancel the van's circle. Ask Gus for $63.78, Noor $45.03 and Felix
     $94.09. Share it out, pay and go on.
   - Second: ask Priya for $35.62, Theo $35.42, Dee $82.48 and Theo $55.42, and mention the couch
     for $50. Paying now brings seven to the table. Sharing it out first raises Theo from $5.42 to
     $20.16, and the ending is "A table for one".
2. **A killed browser loses the last moves without a word.** I asked three friends for $10 and
   killed it. It opened again on a new evening, with no notice.
3. **Two tabs that move in the same instant lose one move,** also without a word. One asked Dee for
   $20 and the other Gus, and both then showed only Gus's. It took a script to time that.

## 2027-01-09, a second review, of d8097aa

Three small bugs: one in the layout, and two in the page's advice. I found none in the money, the
favors or the saves. The code is the same as at the review above, so its bug and gaps still stand.

### What I tried

I looked where that review didn't, on the released page, in Chromium, with phones emulated.

- Whether the page's forecasts come true, in 269 random games with about 4,300 asks, 290 mentions,
  50 tellings or cancellations, and 518 endings. The amounts and moods that were forecast all came
  true, unless the ask woke a favor. Each ending's reasons agreed with who came, and with who then
  sat down.
- Saves made by playing three earlier releases, which all opened with the same shares. A tab left
  open on the last release didn't overwrite a newer save.
- Blocked storage, and storage that filled and then cleared. Both gave a notice, and the second
  lost no move.
- Double clicks and taps on asking and on telling, where a flashback's choice appears under the
  pointer. None pressed it. Holding Enter on Undo, paying or going on acted once.
- 1,350 random presses by keyboard, none of which lost the focus.
- Amounts such as `82,48`, `1.500`, `1e2` and `٤٥`, in English, German and Arabic browsers.
- The flashbacks of all three dinners, some with friends away, at ten sizes. A circle of nine, dark
  mode and forced colors, by eye.

### Bugs

**1. On a small phone that's held sideways, the choices cover the flashback.** The review above
passed 667 by 375, since the choices do show there.

- Input: at 667 by 375, in a new game, ask all eight for $10, four times round. Open the broken
  guitar from its token.
- Right answer: the drawing can be seen whole, by scrolling if need be, since SPEC.md has each favor
  come up as a drawn flashback.
- What it did: only the title and the four choices show. The drawing, the story and both valuations
  scroll behind the choices, through a strip 68 pixels high. The drawing is 115 high, so it never
  shows whole. At 667 by 331, which allows for a browser's bar, the strip is 24 pixels. At 740 by
  300 none of the drawing shows at any scroll, and "Let it lie" is cut off too.

**2. A friend who's adrift comes with advice that can't work.**

- Input: case 5 of the ticket "Share out the check", up to the first press. From a new game, ask for
  $45, $130, $0, $0, $60, $60, $0 and $75, then Theo for $210.66, pay, and go on. Ask Gus and Noor
  for $0, four times round, share it out, and choose Gus.
- Right answer: it doesn't send the player looking for a favor that can't come up. The ticket "Play
  on to next year's dinner" says that the page's words "must be true of that year and that party".
  Neither Gus nor Noor knows of any favor of yours, so of the two cures only a treat can work.
- What it did: his card says "Keep asking to turn up a favor of your own, or treat someone to
  dinner", and just below, "They have nothing left to bring up." Noor's says the same.

**3. The form promises one kind of favor, and the friend brings up the other kind.**

- Input: in a new game, choose June, who had $67.01, and ask her for $100.
- Right answer: the form promises only what will happen. This hint is all that a player has for
  steering which favor wakes, and June knows of nothing that she's owed.
- What it did: the form says "Ask for more than they had, and they'll think of what they're owed. Go
  easy, and they'll think of what they owe." She brings up the thesis, which she owes. It fails the
  other way in case 3 of "Share out the check": under the same words, Gus is asked for
  $0 and wakes the amplifier, which he's owed.

### For the owner to decide

README.md names this gap, and the review above didn't list it.

1. **Asking for "Their limit" can put a friend past it.** In a new game, ask Dee for $82.48, press
   "Their limit", which is $92.48, and ask again. The form says that she "would grumble", but the
   ask wakes the van, and she's fed up. The form does add that another favor "may change that", and
   her card then says "Fed up", so I don't count it as a bug.
