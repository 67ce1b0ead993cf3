@import "stet/look";

/* The page's layouts. A media query can't take a name or a variable, so each sheet repeats the
   condition, under a comment that begins with the layout's name. test/layouts.mjs checks that they
   all agree with this list. A screen may be in several, and the later rule in a sheet wins.

   | Two columns       | (width >= 56rem) and (height >= 32rem)
   | Wide window       | (width >= 68rem) and (height >= 32rem)
   | One column        | (width < 56rem) or (height < 32rem)
   | Narrow window     | (width < 56rem)
   | Phone             | (width < 34rem) or (height < 32rem)
   | Upright phone     | (width < 34rem)
   | Small phone       | (width < 23rem)
   | Large type        | (width < 20rem)
   | Sideways phone    | (width >= 40rem) and (height < 32rem)
   | Very short window | (height < 15rem)
   | Loose footer      | (width < 20rem) and (height < 26rem), (height < 15rem)

   The coax dialog has its own as well. The last two are steps within a tight dialog.

   | Sideways dialog   | ((width >= 40rem) and (height < 32rem)) or ((width >= 30rem) and (height < 26rem))
   | Tight dialog      | (height < 26rem) or (width < 20rem)
   | Narrow dialog     | (width < 30rem)
   | Narrowest dialog  | (width < 18rem)

   These rems follow the browser's default font. The page is for screens from 320 pixels wide, which
   is 20rem at the usual size, so a screen that's narrower than that has large type.

   These numbers have to change together:
   - A number in the list means the same edge in every row that has it.
   - --top-bar-room (app.css), --controls-room (controls.css) and --footer-room (planner.css) each
     follow the height of their part. The scroll padding and the picture's height are worked out
     from them.
   - On a sideways phone, the gauge's width (gauge.css) has to fit --side-column (app.css).
   - test/coax_dialog.mjs picks its screens by the sizes at which the coax dialog changes. */

@palette { color: #0d6f7d; gray: warm }

:root {
  --radius: 0.7rem;
  --font-heading: "Iowan Old Style", Palatino, Georgia, serif;
  --ink: #2b2440;
  --gold: #ffcf56;
  --cream: #fff8e8;
  --paper: light-dark(#f8f0df, #14181d);
}

body { background: var(--paper); }

.mango { --island: #ffb43c; }
.coral { --island: #ff8b94; }
.fern { --island: #74d68c; }
.luna { --island: #b5a4ff; }

.panel {
  display: flex;
  flex-direction: column;
  gap: 0.5rem;
  padding: 0.8rem;
  border: 1px solid var(--border);
  border-radius: 1rem;
  background: var(--card);
}

.panel > header {
  display: flex;
  align-items: baseline;
  justify-content: space-between;
  gap: 0.6rem;
}

.panel h2 {
  margin: 0;
  font-size: 1.15rem;
  white-space: nowrap;
}

/* Large type: a dialog fills the screen, and a panel's heading wraps. */
@media (width < 20rem) {
  dialog { width: 100%; max-width: calc(100% - 0.5rem); max-height: calc(100% - 0.5rem); padding: 0.6rem; font-size: 0.9rem; }
  small { text-wrap: balance; }
  .panel > header { flex-wrap: wrap; row-gap: 0; }
}

@media (prefers-reduced-motion: reduce) {
  svg, svg * { animation: none !important; transition: none !important; }
}
