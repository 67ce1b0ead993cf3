# Reviews

## 2027-01-08, at ad45288

One bug was found, in the coax dialog. None was found in the rules, or in the box that asks before a takeoff.

I drove the built page in Chromium, by keys, mouse and emulated touch. I tried:

- The ticket's seven cases, and the box on six touch screens.
- 67 random whole games beside a separate model, with 268 flights, 202 boxes, 117 coaxes, held stops and reloads. The verdicts, hints, boxes, coins, peanuts and best scores all agreed with it.
- Double and triple clicks, double taps, a held Enter, and stray keys with the box open.
- Holding a stop while drawing, coaxing or taking off, and while another tab moves or starts a new game.
- Two tabs that answer the box at once, damaged saves, a save of 5,000 moves and full storage.

### Bug: after C with a stop held, the coax dialog's keys and pointer still work the stop behind it

**Input.** On a first flight, Mimi and Cub hang on the left and Flora on the right, and the order is Mango, Coral, Fern. Press Mango's handle to hold it. Then press C, ↓, Space and Enter. To get that load, put this in local storage under `two-talons`:

    {"shuffle":{"fresh":1},"moves":[{"draw":1},{"hang":"left"},{"draw":7},{"hang":"left"},{"draw":17},{"hang":"right"}],"earlier_best":0}

**The right answer.** ↓ picks Cub, who crosses for 1 peanut, leaving 2 t to 4 and 2 peanuts. The same keys do just that when no stop is held. The dialog has the focus, and README.md allows a coax while a stop is held, and says that it changes only that elephant's talon and the pouch.

**What it did.** ↓ picked nobody, and moved Mango down the plan behind the dialog. Space then picked Mimi and showed her price, and Enter paid it, leaving 1 t to 5 and 1 peanut. A coax can't be taken back.

It shows in two more ways:

- Hold a stop in the same way, and press C and Escape. The dialog should close, but it takes a second Escape. The last session noticed this one.
- With Magnus and Cecil on the left and Fortuna and Lu on the right, drag Fern above Coral, so that the plan says "Balanced all the way". Press C with the mouse still down, move down to the last row, and let go. The dialog should stay open, with the order as it was when C was pressed, as the takeoff box does after T. Instead Fern followed the pointer behind the dialog, the dialog closed by itself, and the saved order was Mango, Coral, Luna, Fern, which tips.

### For the owner to decide

1. **A loose or slow double tap can answer the box.** It needs Take off anyway to open under the finger. That happens at 375 × 667 if the page is scrolled so that Take off is about two thirds of the way down, and at 568 × 320 on Take off's top edge. At 568 × 320 with the load of case 3, two taps 150 ms and 30 pixels apart sent her off, and so did two taps on one spot 450 ms apart. Taps 20 pixels or 400 ms apart didn't, and no mouse double click did. A real phone may draw that line elsewhere. Should such taps count as a double tap?
2. **The box has another heading for a poor order.** With Mo, Marge and Cecil on the left and Fortuna on the right, in the order Mango, Coral, Fern, it says "This order would tip her". The ticket asks for "Takeoff warning" whenever the flight would tip, and SPEC.md allows the warning only when no order works. README.md has this as an open question.
3. **Clicking Draw undoes a held stop's move.** Hold a stop by its handle, move it with ↑ until the plan is balanced, and click Draw. The stop goes back, as it does on Tab or How to play. The D key, Coax and Take off all keep it where it's held, and README.md names only Escape as putting it back. The plan does show the change.
4. **An unreadable save loses the game and the best score without a word.** With one letter missing from a save whose best was 1,100, the page opened a new game with no notice, and the next draw saved a best of 0. The old text stays under `two-talons.unread`, where a player won't find it. README.md gives this as a rule.
5. **If two tabs move in the same instant, one move is lost.** A script hung one elephant on the left in one tab and on the right in another. In all 12 tries, both tabs took their move, then settled on one of the two, and neither said so. A player could hardly do that by hand.

## 2027-01-08, at fe6fae2

One new bug was found, in the coax dialog's layout. None was found in the rules, the saves or the takeoff box. The code hasn't changed since the review above, so its bug and its five questions still stand.

I drove the built page in Chromium, by keys, mouse and emulated touch, and looked where that review didn't. I tried:

- Short screens, windows the size of a heavy zoom, larger default fonts, dark mode, forced colors, ten elephants on one talon, and a tipping flight in pictures.
- 24 games that were played in real builds of two earlier versions (8ae9491 and 5037db1), most of them unfinished, and then opened in this one. Every elephant and stop was where it had been.
- A tab that's frozen, or left and returned to by Back, in the middle of a flight while another tab plays on, and three tabs flying at once. No move was lost, and no fare was paid twice.
- 2,840 random keys, clicks, drags, second fingers and rotations, with 49 takeoffs. Each flew the order on the screen, and none that would tip left without the box. C was left out, for the bug above.
- A tap outside the coax, new game and help dialogs, over Draw, the bag or Take off, and double taps on Stay and Cancel over the bag. None went through.
- Drags to the edge of short screens, shortcuts with modifiers or behind a dialog, blocked storage, plain HTTP, huge numbers in a save, and six locales and time zones.
- The browser's real audio, measured at its output, with Mute in the middle of a tune.
- The search for peanuts with ten aboard and 12 in the pouch, which took about a quarter of a second at most with the processor slowed six times.

### Bug: on a short, narrow screen, the coax dialog shows no elephants to pick

**Input.** Use a touch screen of 568 × 260, which is a 568 × 320 phone held sideways, less 60 pixels for the browser's bar. Maximus and Mimi hang on the left, and the warning says that 2 peanuts could fix it. Tap Coax. To get that load, put this in local storage under `two-talons`:

    {"shuffle":{"fresh":1},"moves":[{"draw":7},{"hang":"left"},{"draw":1},{"hang":"left"}],"earlier_best":0}

**The right answer.** The dialog lists Maximus and Mimi, or can be scrolled to them, so that Mimi can be picked and paid for. README.md says to "Press Coax or the elephant itself", and that the page fits at widths from 320 pixels up. The rest of the game has a layout for this screen.

**What it did.** The dialog said "Pick one to send to the other talon", and showed nobody. The list was 0 pixels high. Taps and a swipe where it should be picked no one, and Pay and coax did nothing. The player has to cancel and tap Mimi in the picture, where she's about 19 × 14 pixels, or turn the phone.

The list is also 0 pixels high:

- On larger sideways phones with a larger default font: 667 × 331 and 750 × 342 with 20-pixel type, and 812 × 375 and 844 × 390 with 24-pixel type.
- With a mouse at 320 × 256, which is a window of 1280 × 1024 zoomed to 400%, and at 512 × 260. Tab and Space can still pick an elephant that can't be seen, as I tried at 320 × 256.

At the full 568 × 320 the list is 45 pixels high, and opens showing the headings and less than half of the first row.

### For the owner to decide

1. **Very large type cuts off buttons on an upright phone.** At 375 × 667 with a default font of 24 pixels, about half of Coax and 40% of Right talon are cut off, and New game is mostly past the edge. With 20 pixels they all fit. Should the page fit type that large?
2. **The letter keys do nothing on a Russian keyboard layout.** The key in D's place sends "в", and draws nobody. The buttons still work.
