# Two Talons of Elephants

A giant bird has four flights to get 32 elephants off a flooding island. You draw them from a bag, hang each from her left or right talon, and decide when she's full. Bigger loads pay more, but every stop changes the balance.

It's a web page of HTML and SVG, written in Stet. Stet's pages are experimental, and this one has only been tried in Chromium.

    stet run --watch       # serves the page, and prints its address (needs Node 22.15 or later)
    stet test              # runs the tests, many of them in Chromium
    stet test --scripts    # also tries the built page with larger default fonts
    stet prove             # proves the claims
    stet release           # writes the site to site/dist

## How to play

1. **Draw** an elephant (D), and hang it on the left (←) or the right (→). It weighs 1 to 6 tonnes, and wants one of four islands. It can't be put back.
2. **Order the stops** by dragging them, or by pressing a handle, using the arrow keys and pressing it again. Each row shows the balance after that stop. A stop that you're holding counts where you hold it. A click or tap elsewhere on the page, or Tab, puts it down there and still does its own job. Escape puts it back.
3. **Coax** an elephant (C) to the other talon, if you need to and have the peanuts. Press Coax or the elephant itself. You see the price and both talons' weights before you pay, and can back out.
4. **Take off** (T) when you dare. If the flight on the screen would tip, a box asks first, and you choose Stay or Take off anyway.

The letter keys need a Latin keyboard layout. The buttons work with any.

The brief left these open, so they're this page's own rules:

- *Balanced* means that the talons differ by no more than the limit, at takeoff and after every stop. The limit is 4, 3, 3 and then 2 tonnes, as the weather worsens.
- After ten draws a wave comes, and you must go. Otherwise you could draw your way out of any trouble.
- A flight pays the tonnes delivered, times the number of elephants delivered, so swimmers add nothing. That number is known at takeoff. Each stop pays its tonnes times that number as she lands, and no coin is taken back.
- You may take off despite the warning. If the bird tips, those still aboard swim back to the bag, and you keep the fares so far. The order can't be changed in the air.
- She never sets out on a flight that will tip unless you chose Take off anyway for that very load and order of stops. The box asks every time, even after the wave, and a flight that's balanced all the way leaves at one press. It says how many would swim, what the flight would pay out of its full fares, and what the flight plan says could fix it.
- The box is headed "Takeoff warning" only when no order of the stops stays balanced, since the brief allows the warning at no other time. If a different order would do, it still asks, but is headed "This order would tip her".
- The box opens with the focus on Stay, and Escape stays too. Asking and staying cost nothing, and a stop that you were holding is put down where you held it. Each time it opens, both its buttons ignore a tap or click that begins in the first 0.75 seconds, though the keys work at once. A double click, a double tap, a second T or a click outside doesn't answer it. It isn't saved, so a reload closes it, and so does a move in another tab.
- Every game starts with 3 peanuts in the pouch. A flight that delivers everyone aboard gathers one for each of its ten draws that went unused, 3 at most, and they're added when she gets home. A flight that tips gathers none, and neither does the fourth. In the offer on Take off, a draw counts as used as soon as it's made.
- Opening a dialog puts a held stop down where you held it. Your keys and pointer then work only the dialog, and no stop moves behind it.
- A coax costs a peanut per tonne, each time, and is allowed exactly when Take off is. It changes only that elephant's talon and the pouch. If another tab makes a move while you're choosing whom to coax, the choice closes, and nothing is spent.
- The warning is about the load as it hangs. While you may coax, it adds the fewest peanuts that would give the load a balanced order, if the pouch has that many. It doesn't say whom to coax, and what it says of the next elephant takes no account of peanuts.
- At the end, each peanut left sells for 20 coins, and having all 32 ashore adds 100. The total with the fares counts for the purse, the rank, the best score and the copied result, which has a 🥜 for each coax. The pouch goes on showing how many were sold.
- You're a Fledgling below 400 coins, then a Puddle Jumper, an Island Hopper from 700, a Jumbo Jet from 950 and a Roc Star from 1,100.
- A drawn elephant sits in the bag's mouth, and counts as in the bag until it's hung.
- "Today's bag" is the same for everyone. Its next draw depends only on its date, how many draws have been made, and who is in the bag, even after a splash.
- A day's bag takes the player's own date at its first draw, and keeps it from then on. A fresh bag has no date. The bag in play is named under the picture, as "Today's bag" until it has its date.
- A replay of today's bag counts, for the best score and the copied result.
- The browser keeps your game and your best finished score, and its tabs share them. If a tab has missed another's moves, your next move there only brings it up to date, and it says so.
- A game that an earlier version saved opens with every elephant where it was. Its coins, its peanuts and its further draws follow the rules above. If it's finished, its new total counts for the best score, and the best from earlier games stays.
- An unreadable save starts a new game, without the best score.
- A muted page starts no sound, and Mute cuts short a tune that's playing.
- From 320 pixels wide, with a default font of up to 24 pixels, each button is whole and nothing scrolls sideways. Large type on a small screen takes more scrolling up and down, so the verdict and Take off may not be in sight with the other buttons.

## The rules that it keeps

These are proved, for every game. The proofs cover the rules, and the figures and verdicts that the rules work out. They leave three gaps:

- Showing those answers on the page is only tested.
- So is passing each click or key to the right rule, and the timer that plays a flight.
- They take one move at a time. If two tabs save in the same instant, one tab's move can be lost.

The load and the stops:

- **Each talon's load is the exact sum** of its elephants' whole-number weights.
- **Every elephant is in the bag, aboard or ashore,** and in just one of them.
- A drawn elephant joins the talon that you chose. The other talon, the coins and your order of stops stay as they were, and a new island goes last.
- The route has each passenger's island once and nothing else, so it has four stops at most.
- A stop moves to where you put it, and the others keep their order. None can be moved in the air.

The warning and the takeoff:

- **You get the takeoff warning exactly when no order of the stops stays balanced** in this flight's weather, while the bird is being loaded. You're only told to look for a better order if there is one.
- The warning says "Another elephant might fix it" exactly when the next elephant could give the load a balanced order.
- **She never sets out on a flight that will tip without a Take off anyway** for that very load and order of stops. She then flies as after any other takeoff. That only the box's button gives this answer is tested, and not proved.
- Take off leaves at once if the order is balanced all the way. Otherwise it changes nothing, though the page first puts down any stop that you're holding.
- **The box's count of swimmers and its coins are just what the flight then gives.**

The flight:

- **A flight goes as its plan said.** The plan says "Balanced all the way" exactly when nobody will swim, and marks a stop as missed exactly when she would tip before it.
- The bird tips exactly when she flies with an unbalanced load. Otherwise she lands at the next stop, and just that island's passengers go ashore.
- **Every flight ends, and pays what was quoted:** the tonnes delivered times the elephants delivered. Each stop pays for its own tonnes. The purse never falls during a flight, and can't overflow.
- A game has four flights, with limits of 4, 3, 3 and 2 tonnes. It could only end sooner with the whole herd ashore, and until it ends there's always a move to make.

Peanuts:

- **The pouch is always 3, plus the peanuts gathered, less the tonnes coaxed,** and is never below zero.
- A flight brings home the peanuts that were offered at takeoff, and they're added only as she gets home. That's one for each unused draw, up to 3, or none if anyone swims or it's the fourth flight.
- **What's left is sold just once.** The coins are the fares until the game is over. Then they're the fares, plus 20 for each peanut, plus 100 if all 32 are ashore.
- You can coax exactly when you could take off, that elephant is aboard and the pouch can pay. It alone moves to the other talon, for a peanut per tonne. The bag, the order of the stops, the fares and the draws left stay as they were, and a refused coax changes nothing.
- **The warning says that peanuts could fix it exactly when they could:** you may coax, and can pay for coaxes that would give the load a balanced order. It names the lowest price that would do, and making those coaxes lifts the warning.

The bag:

- You can draw exactly when she's loading, nobody is waiting to be hung, the bag isn't empty and fewer than ten are aboard. A draw picks an elephant from the bag, and changes nothing else. That each is as likely as the others is only tested.
- **Two players of one day's bag draw the same elephant next,** if they've made as many draws and have the same elephants in the bag.
- **A coax never changes who is drawn next.**
- A day's bag takes its date at its first draw, and that draw comes from that date's shuffle. Once you've drawn, only a new game changes the shuffle, and a draw never changes a fresh bag's.

Saved games:

- A move in a tab that's showing an older save changes nothing in the game. No move erases an earlier one, and no move or new game lowers the best score.
- No list of saved moves, even one that was edited by hand, crashes the rules as it's replayed. Working out the plan always ends, and can't crash unless the stack runs out.

These are only tested:

- All that the page shows. The verdict, the gauges and the quote are read back at the very limit of each flight's weather. The verdict, the stops and their balance are also compared with a plain model, through three whole games.
- That a coax shows its price and both weights before it's paid for, by mouse, touch or keyboard, and that a tap, a double click or backing out spends nothing.
- That the coax dialog opens with a whole row in sight, that each of ten aboard can be seen and picked, and that the price shows with Pay and coax. It's tried on screens down to 320 × 256, or 480 × 384 with 24-pixel type.
- That the box opens when a takeoff is held back, with the right heading and words, and that only its Take off anyway button answers yes. The compiler checks that nothing outside the box calls `take_off_anyway`. Staying, stray keys, a double click or tap, a reload and a second tab are each tried.
- That no tap or click in the box's first 0.75 seconds answers it, however long it's held, and that a later one does.
- That the whole box, with both buttons, is in sight on four touch screens, upright and sideways, down to 320 × 568 and 568 × 320.
- That each button, key and drag makes the move that it should, and that the timer flies the bird home.
- That the plan and the flight follow the order on the screen, however a stop is held or let go, and that a coax keeps a held stop where it is.
- That Tab puts a held stop down, and that a click or tap outside the list does just what it does in a twin tab where the stop is down already.
- That no stop moves behind any of the four dialogs, whether it was held by the keys, the mouse or a finger, and that the keys then pay for the elephant that's shown as picked, at the price that's shown.
- That the keyboard reaches every tooltip.
- That the rolls are fair: over thousands of shuffles, each elephant in the bag is drawn about as often.
- That a draw is given the player's own date, on either side of midnight, and that each fresh bag is new.
- That a day's draws before a splash are those of the first version.
- That a muted page starts no note, even in the middle of a tune, and an unmuted one plays each tune once. These tests listen through a fake speaker, and the compiler checks that only `announce` gives the speaker a note.
- Saving, reloading, saves from earlier versions, and a second tab. That includes each control telling the rules which save it was showing.
- Showing the best score, the ranks, the copied result with its 🥜s, and the fit at widths from 320 pixels up.
- That each button is whole and nothing scrolls sideways, at six stages of a game and in each dialog, on ten screens with type of 16 to 24 pixels.
- That the bird stays in the picture as she's loaded, with her wings at the top of their beat.
- That four phones, from 360 × 640 up and with the usual size of type, show the pouch, the verdict and Take off with the buttons, and that every stop can be reached by scrolling or Tab. On three touch screens, one tap on Show stops brings them all into view. Three sideways phones, from 812 × 375 up, show the weights of those drawn and aboard in type of about 14 pixels or more.

These are checked as the page runs: that it connects to no other site, and each index and sum that isn't proved safe.

No test checks how the animations look in motion, or what comes out of the browser's real speaker, in speaker.stet.

## The code

It's all in site/src, with each file's tests and styles beside it. The scripts in test/ drive Chromium themselves, since a page test can't set the browser's default font.

| Part | Files |
|-|-|
| The rules and their claims | herd, load, route, flight, game, plan, rescue (the cheapest coaxes), promises (a whole flight or rescue against its plan) |
| Other plain functions | story (a game as saved moves), staging (where things stand), words |
| State and input | session, keys, sound (the tunes and Mute), speaker (the browser's audio) |
| Panels | app, controls, coaxing, takeoff (the box that asks first), planner, gauge, roster, logbook, results, help |
| The picture | scene, world, finale, and the drawings in art/ |

The page uses Stet's look, icons, sortable, dialog, toasts, tooltips and shortcuts. It leaves out extra/data_table, since the herd is a board of tokens and the flights are four cards, with no columns to sort or search.
