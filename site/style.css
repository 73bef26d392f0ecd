@import "stet/look";

@palette { color: #a3472a; gray: warm }

:root {
  --ink: #26170f;
  --paper: #f8ecd0;
  --gold: #f5c33b;
  --alarm: #ff5343;
  --font-heading: "Iowan Old Style", "Palatino Linotype", Palatino, Georgia, serif;
  --font-figures: "Helvetica Neue", Arial, sans-serif;
}

body { background: #1c2033 }
