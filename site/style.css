@import "stet/look";
@import "./styles/article.css";
@import "./styles/chart.css";
@import "./styles/drawing.css";
@import "./styles/answer.css";
@import "./styles/closing.css";
@import "./styles/desk.css";
@import "./styles/results.css";

@palette { color: #17557a; gray: warm; buttons: ink }

/* The evidence is in ink, and the reader's beliefs are in red pencil. */
:root {
  --paper: light-dark(#faf6ee, #171615);
  --sheet: light-dark(#fffefb, #201f1d);
  --rule: light-dark(#e4ddcf, #383531);
  --ink: light-dark(#17557a, #7cc1ea);
  --pencil: light-dark(#c2410c, #ff9a62);
  --crayon: light-dark(#8626c4, #d5a2ff);
  --highlight: light-dark(#fdf3d3, #2f2a1c);
  --font-heading: "Iowan Old Style", Charter, "Palatino Linotype", Georgia, "Liberation Serif", serif;
  --font-size: 16px;
}

html, body { background: var(--paper); }
h2, h3 { font-family: var(--font-heading); }

@media (prefers-reduced-motion: no-preference) {
  html { scroll-behavior: smooth; }
}
