@import "stet/look";

@palette { color: #0d6f7d; gray: warm }

:root {
  --radius: 0.7rem;
  --font-heading: "Iowan Old Style", Palatino, Georgia, serif;
  --ink: #2b2440;
  --gold: #ffcf56;
  --cream: #fff8e8;
}

body { background: light-dark(#f8f0df, #14181d); }
