# Two Talons of Elephants

This is a game of luck and balance for one player. A giant bird has four flights to get 32 elephants off a flooding island. You draw them from a bag, hang each from her left or right talon, and decide when she's full. Bigger loads pay more, but every stop changes the balance.

## Start it

The game is a web page of HTML and SVG, written in Stet. Stet's pages are experimental, and this one has only been tried in Chromium. With Stet and Node 22.15 or later, run this in the project's folder, and open the address that it prints.

    stet run --watch

## Play a flight

1. **Draw** an elephant (D), and hang it on the left (←) or the right (→).
2. **Order the stops** in the flight plan, where each row shows the balance after that stop.
3. **Coax** an elephant (C) to the other talon, if you need to and have the peanuts.
4. **Take off** (T) when you dare.

The letter keys need a Latin keyboard layout. The buttons work with any.

### An example

The bag changes every day, so this example sets one of its own. Open the page in a private window, which leaves your own game and best score alone, and paste this into the browser's console.

    localStorage.setItem("two-talons", '{"shuffle":{"fresh":4},"moves":[],"earlier_best":0}'); location.reload()

1. Click the page, and press D and ← to hang Flora, who weighs 3 t, on the left.
2. Press D and ← again for Coco, who weighs 2 t. That's 5 t to nothing, so you get the takeoff warning, which ends "2 peanuts could fix it."
3. Press C, pick Coco, and press Pay and coax. The talons now hold 3 t and 2 t, and you have 1 peanut left.
4. Press D and → to hang Ludwig, who weighs 5 t, on the right. The plan says "A different order stays balanced."
5. Drag Luna to the top of the stops. The plan says "Balanced all the way."
6. Press T. She delivers 10 t in 3 elephants, for 30 coins, and comes home with 3 more peanuts.

## The rules

SPEC.md has the brief, and these are the game's own rules.

### Loading and flying

- An elephant weighs 1 to 6 tonnes, and wants one of four islands. Once drawn, it can't be put back, though it counts as in the bag until it's hung.
- A drawn elephant has to be hung before you draw again or take off, and she won't leave empty. You may draw until the bag is empty or ten are aboard, when a wave comes and you must go.
- A flight is *balanced* if the talons differ by no more than the limit, at takeoff and after every stop. The limit is 4, 3, 3 and then 2 tonnes, as the weather worsens.
- A new island goes last in the order of stops, and the order can't be changed in the air.
- If the bird tips, those still aboard swim back to the bag.

### Scoring

- A flight's *fares* are the tonnes delivered times the number of elephants delivered, so swimmers add nothing. That number is known at takeoff, and each stop pays its own tonnes times that number as she lands. You keep those fares even if she then tips.
- At the end, each peanut left sells for 20 coins, and having all 32 ashore adds 100. The pouch goes on showing how many were sold.
- The fares, the sale and that bonus make up your *coins*, which count for the purse, the rank, the best score and the copied result.
- You're a Fledgling below 400 coins, then a Puddle Jumper, an Island Hopper from 700, a Jumbo Jet from 950 and a Roc Star from 1,100.

### Peanuts and coaxing

- You start with 3 peanuts in the pouch. A flight that delivers everyone brings home one for each of its ten draws that went unused, 3 at most. The fourth flight gathers none. The offer on Take off counts a draw as used as soon as it's made.
- You may coax anyone aboard whom you can pay for, exactly when you may take off. Press Coax or the elephant itself. You see the price and both talons' weights before you pay, and can back out.
- Each coax costs a peanut per tonne, and changes only that elephant's talon and the pouch. The copied result has a 🥜 for each one.

### The warning and the takeoff box

- The takeoff warning means that no order of the stops stays balanced for the load as it hangs. While there's an elephant to come, it says whether the next might fix that, without counting on peanuts. If you may coax and can afford a fix, it names the fewest peanuts that would do, but not whom to coax.
- A balanced flight leaves at one press. Before one that would tip, a box asks every time, even after the wave. She only goes if you choose Take off anyway for that very load and order. Asking and staying cost nothing.
- The box says how many would swim, what the flight would pay out of its full fares, and what could fix it. It's headed "Takeoff warning" if no order works, and otherwise "This order would tip her".
- It opens with the focus on Stay, and Escape stays too. The keys work at once, but both buttons ignore a tap or click that begins in its first 0.75 seconds. A double click, a double tap, a second T or a click outside doesn't answer it, and a reload closes it.

### Holding a stop

- You move a stop by dragging it, or by pressing its handle, using the arrow keys and pressing the handle again. While you hold it, the plan counts it where it's held.
- Tab, opening a dialog, taking off, or a click or tap elsewhere puts it down there, and still does its own job. A dialog then has your keys and pointer to itself.
- Escape or a reload puts it back.

### The bag

- "Today's bag" is the same for everyone. Its next draw depends only on its date, how many draws have been made and who is in the bag, even after a splash. A replay counts for the best score and the copied result.
- It takes your own date at its first draw, and keeps it from then on. A fresh bag has no date.
- The bag in play is named under the picture, as "Today's bag" until it has its date.

### Saved games and other tabs

- The browser keeps your game and your best finished score, and its tabs share them. An unreadable save starts a new game, without the best score.
- If a tab has missed another's moves, your next move there only brings it up to date, and it says so.
- A move in another tab closes the coax dialog or the takeoff box unanswered.
- A game from an earlier version opens with every elephant where it was, and follows today's rules for its coins, peanuts and further draws. If it's finished, its new total counts for the best score, beside the best from earlier games.

### Sound and screens

- A muted page starts no sound, and Mute cuts short a tune that's playing.
- From 320 pixels wide, with a default font of up to 24 pixels, each button is whole and nothing scrolls sideways. With large type on a small screen, you may have to scroll to the verdict and Take off.

## What is proved

`stet prove` proves these for every game. They're about the rules, and the figures and verdicts that the rules work out. They take one move at a time, so if two tabs save in the same instant, one tab's move can be lost.

- **Each talon's load is the exact sum** of its elephants' whole-number weights.
- **Every elephant is in the bag, aboard or ashore,** and in just one of them.
- **You get the takeoff warning exactly when no order of the stops stays balanced,** while she's being loaded. You're only told to look for a better order if there is one.
- The warning says that the next elephant might fix it exactly when one could. While you may coax, it says that peanuts could fix it exactly when yours could. It names the lowest price, and making those coaxes lifts it.
- A draw, a coax or a takeoff is allowed exactly when the rules above say so, and a move that isn't allowed changes nothing. A draw picks an elephant from the bag and changes nothing else. A hung elephant joins the talon that you chose, and a coaxed one alone changes talons.
- The route has each passenger's island once and nothing else, so it has four stops at most. A stop moves to where you put it, and never in the air. The others keep their order, as all do through a hang or a coax.
- **She never sets out on a flight that will tip without a Take off anyway** for that very load and order. A plain Take off leaves at once if the flight is balanced, and otherwise changes nothing.
- **Every flight ends, and goes as its plan said.** She tips exactly when she flies with an unbalanced load, and otherwise puts just the next island's passengers ashore. The plan's verdict, missed stops, swimmers, fares and peanuts are what the flight then gives.
- **The coins and the pouch add up as the rules above say.** The fares never fall during a flight, the coins can't overflow, the pouch is never below zero, and what's left in it is sold just once.
- A game has four flights with the limits above, unless the whole herd is ashore sooner. Until it ends, there's always a move to make.
- **Two players of one day's bag draw the same elephant next,** if they've made as many draws and have the same elephants in the bag. A coax never changes who is drawn next. A day's bag takes its date at its first draw, and after that only a new game changes the shuffle.
- A move in a tab that's showing an older save changes nothing. No move erases an earlier one, and nothing that you do in the game lowers your best score.
- No list of saved moves, even one that was edited by hand, crashes the rules. Working out the plan always ends, and can't crash unless the stack runs out.

The compiler also checks that only the takeoff box can say Take off anyway, and that only the code that minds Mute can start a note. As the page runs, it checks that it connects to no other site, and it checks each index and sum that isn't proved safe.

## What is only tested

Everything between the rules and the player is only tested.

- **The page shows what the rules work out.** Tests read it back at the very limit of each flight's weather, and compare the plan with a plain model through three whole games. They also read the ranks, the best score and the copied result, reach every tooltip by the keyboard, and play the example above.
- **Each button, key and drag makes the move that it should,** and the timer flies the bird home. That includes holding a stop by the keys, the mouse or a finger, paying only for the coax that's shown, and each rule above for answering the takeoff box.
- **The draws are fair** over thousands of shuffles. A day's bag gets the player's own date on either side of midnight, and each fresh bag is new.
- **Games are saved and shared between tabs.** Saves from earlier versions still open, and a day's draws before a splash match the first version's.
- **Each tune plays once, and none plays while the page is muted.** These tests listen through a fake speaker.
- **The page fits its screen,** at six stages of a game and in each dialog, on ten screens with type of 16 to 24 pixels. The bird stays in the picture as she's loaded.
- **Phones show what you need.** With the usual type, those from 360 × 640 up show the pouch, the verdict and Take off with the buttons, and scrolling, Tab or Show stops reaches every stop. Sideways ones from 812 × 375 up show the elephants' weights in type of about 14 pixels or more.
- **The dialogs fit small screens.** The whole takeoff box shows down to 320 × 568 and 568 × 320. The coax dialog opens on a whole row, lets you pick any of ten aboard, and shows the price with Pay and coax, down to 320 × 256, or 480 × 384 with 24-pixel type.

No test checks how the animations look in motion, or what comes out of the browser's real speaker.

## The code

    stet test              # runs the tests, many of them in Chromium
    stet test --scripts    # also runs the scripts in test/
    stet prove             # proves the claims
    stet release           # writes the site to site/dist

The code is in site/src, with each file's tests and styles beside it. The page's layouts are listed in site/style.css.

| Part | Files |
|-|-|
| The rules and their claims | herd, load, route, flight, game, plan, rescue (the cheapest coaxes), promises (a whole flight or rescue against its plan) |
| Other plain functions | story (a game as saved moves, and what the page may ask of it), staging (where things stand), words |
| State and input | session (the saved game and the flight's timer), holding (the list of stops, and a held one), keys, sound (the tunes and Mute), speaker (the browser's audio) |
| Panels | app, controls, planner, gauge, roster, logbook, results |
| Dialogs | coaxing, takeoff (the button and its box), help, dialogs (closing at a move), settling (the 0.75 seconds) |
| The picture | scene, world, finale, and the drawings in art/ |
| What tests share | playing.tests (loads and steps), saves.tests (the saved game), holding.tests (holding a stop), model.tests (the plain model) |
| Tests that span files | phones.tests, daily_bag.tests, readme.tests (the example above) |

The spec functions and model.tests check the code by saying the same thing separately, so keep them apart from it.

The scripts in test/ do what a page test can't. They set Chromium's default font, have it refuse to copy, and check the style sheets against the list of layouts.

The page uses Stet's look, icons, sortable, dialog, toasts, tooltips and shortcuts. It leaves out extra/data_table, since the herd is a board of tokens and the flights are four cards, with no columns to sort or search.
