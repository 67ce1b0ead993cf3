# Reviews

## 2027-01-08, at ad45288

One bug was found, in the coax dialog. None was found in the rules, or in the box that asks before a takeoff.

I drove the built page in Chromium, by keys, mouse and emulated touch. I tried:

- The ticket's seven cases, and the box on six touch screens.
- 67 random whole games beside a separate model, with 268 flights, 202 boxes, 117 coaxes, held stops and reloads. The verdicts, hints, boxes, coins, peanuts and best scores all agreed with it.
- Double and triple clicks, double taps, a held Enter, and stray keys with the box open.
- Holding a stop while drawing, coaxing or taking off, and while another tab moves or starts a new game.
- Two tabs that answer the box at once, damaged saves, a save of 5,000 moves and full storage.

### Bug: after C with a stop held, the coax dialog's keys and pointer still work the stop behind it

**Input.** On a first flight, Mimi and Cub hang on the left and Flora on the right, and the order is Mango, Coral, Fern. Press Mango's handle to hold it. Then press C, ↓, Space and Enter. To get that load, put this in local storage under `two-talons`:

    {"shuffle":{"fresh":1},"moves":[{"draw":1},{"hang":"left"},{"draw":7},{"hang":"left"},{"draw":17},{"hang":"right"}],"earlier_best":0}

**The right answer.** ↓ picks Cub, who crosses for 1 peanut, leaving 2 t to 4 and 2 peanuts. The same keys do just that when no stop is held. The dialog has the focus, and README.md allows a coax while a stop is held, and says that it changes only that elephant's talon and the pouch.

**What it did.** ↓ picked nobody, and moved Mango down the plan behind the dialog. Space then picked Mimi and showed her price, and Enter paid it, leaving 1 t to 5 and 1 peanut. A coax can't be taken back.

It shows in two more ways:

- Hold a stop in the same way, and press C and Escape. The dialog should close, but it takes a second Escape. The last session noticed this one.
- With Magnus and Cecil on the left and Fortuna and Lu on the right, drag Fern above Coral, so that the plan says "Balanced all the way". Press C with the mouse still down, move down to the last row, and let go. The dialog should stay open, with the order as it was when C was pressed, as the takeoff box does after T. Instead Fern followed the pointer behind the dialog, the dialog closed by itself, and the saved order was Mango, Coral, Luna, Fern, which tips.

### For the owner to decide

1. **A loose or slow double tap can answer the box.** It needs Take off anyway to open under the finger. That happens at 375 × 667 if the page is scrolled so that Take off is about two thirds of the way down, and at 568 × 320 on Take off's top edge. At 568 × 320 with the load of case 3, two taps 150 ms and 30 pixels apart sent her off, and so did two taps on one spot 450 ms apart. Taps 20 pixels or 400 ms apart didn't, and no mouse double click did. A real phone may draw that line elsewhere. Should such taps count as a double tap?
2. **The box has another heading for a poor order.** With Mo, Marge and Cecil on the left and Fortuna on the right, in the order Mango, Coral, Fern, it says "This order would tip her". The ticket asks for "Takeoff warning" whenever the flight would tip, and SPEC.md allows the warning only when no order works. README.md has this as an open question.
3. **Clicking Draw undoes a held stop's move.** Hold a stop by its handle, move it with ↑ until the plan is balanced, and click Draw. The stop goes back, as it does on Tab or How to play. The D key, Coax and Take off all keep it where it's held, and README.md names only Escape as putting it back. The plan does show the change.
4. **An unreadable save loses the game and the best score without a word.** With one letter missing from a save whose best was 1,100, the page opened a new game with no notice, and the next draw saved a best of 0. The old text stays under `two-talons.unread`, where a player won't find it. README.md gives this as a rule.
5. **If two tabs move in the same instant, one move is lost.** A script hung one elephant on the left in one tab and on the right in another. In all 12 tries, both tabs took their move, then settled on one of the two, and neither said so. A player could hardly do that by hand.
