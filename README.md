# Two Talons of Elephants

A giant bird has four flights to get 32 elephants off a flooding island. You draw them from a bag, hang each from her left or right talon, and decide when she's full. Bigger loads pay more, but every stop changes the balance.

It's a web page of HTML and SVG, written in Stet. Stet's pages are experimental, and this one has only been tried in Chromium.

    stet run --watch    # serves the page, and prints its address (needs Node 22.15 or later)
    stet test           # runs the tests, many of them in Chromium
    stet prove          # proves the claims
    stet release        # writes the site to site/dist

## How to play

1. **Draw** an elephant (D), and hang it on the left (←) or the right (→). It weighs 1 to 6 tonnes, and wants one of four islands. It can't be put back.
2. **Order the stops** by dragging them, or by pressing a handle and using the arrow keys. Each row shows the balance after that stop.
3. **Take off** (T) when you dare.

The brief left these open, so they're this page's own rules:

- *Balanced* means that the talons differ by no more than the limit, at takeoff and after every stop. The limit is 4, 3, 3 and then 2 tonnes, as the weather worsens.
- After ten draws a wave comes, and you must go. Otherwise you could draw your way out of any trouble.
- Fares are the tonnes delivered, times the number of elephants at takeoff.
- You may take off despite the warning. If the bird tips, those still aboard swim back to the bag, and you keep the fares so far. The order can't be changed in the air.
- A drawn elephant sits in the bag's mouth, and counts as in the bag until it's hung.
- "Today's bag" has the same shuffle for everyone, by their own date. Nothing stops you from playing it twice.
- The browser keeps your game and your best finished score, and its tabs share them.

## The rules that it keeps

These are proved, for every game:

- **Each talon's load is the exact sum** of its elephants' whole-number weights, and a drawn elephant joins the talon that you chose.
- **Every elephant is in the bag, aboard or ashore,** and in just one of them.
- **The takeoff warning is due exactly when no order of the stops stays balanced,** while the bird is being loaded. A poor order doesn't raise it if there's a better one.
- The route has each passenger's island once and nothing else, so it has four stops at most.
- On a balanced route, the bird never tips and nobody goes back to the bag. She does tip whenever she flies with an unbalanced load.
- When she lands, it's at the route's next stop, and just that island's passengers go ashore and pay. The proof about fares assumes that adding up the coins and listing the passengers don't overflow.

These are only tested:

- All that the page shows, including that it draws the warning when it's due, the gauges, and the fare that the takeoff button quotes.
- That a stop moves to where you put it, that the wave stops an eleventh draw, and that a game has four flights with those limits.
- Saving, reloading, a second tab, the daily shuffle, the best score, the keys and the fit on a phone.

No test checks how the animations look in motion, or what the sounds are like.

## The code

It's all in site/src, with each file's tests and styles beside it.

| Part | Files |
|-|-|
| The rules and their claims | herd, load, route, flight, game |
| Other plain functions | story (a game as saved moves), staging (where things stand), words |
| State and input | session, keys, sound |
| Panels | app, controls, planner, gauge, roster, logbook, results, help |
| The picture | scene, world, finale, and the drawings in art/ |

The page uses Stet's look, icons, sortable, dialog, toasts, tooltips and shortcuts. It leaves out extra/data_table, since the herd is a board of tokens and the flights are four cards, with no columns to sort or search.
