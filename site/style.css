@import "stet/look";

@palette { color: #1f5f8b; gray: neutral }

:root {
  --font-heading: "Iowan Old Style", "Palatino Linotype", Palatino, Georgia, "Liberation Serif", serif;
  --font-size: 15px;
  --radius: 6px;

  --border: light-dark(#e4e0d6, #354150);
  --paper: light-dark(#f7f3e9, #141c26);
  --paper-line: light-dark(#e9e2d0, #1e2a38);
  --sheet: light-dark(#fffefb, #1f2833);
  --wire: light-dark(#6b7280, #93a1b3);
  --expiry: light-dark(#9a5b00, #f0b657);
  --conflict: light-dark(#bf2b22, #ff8a7e);
  --risk: light-dark(#8a6100, #f2cf5b);
  --fits: light-dark(#1c7049, #6bd3a0);
}

[data-kind="document"] { --kind: light-dark(#23806f, #58c4af) }
[data-kind="filing"] { --kind: light-dark(#2b65b0, #7cb0f2) }
[data-kind="event"] { --kind: light-dark(#85499c, #c99be0) }

/* A plan that fits has nothing in red, even while it shows why no schedule is safe. */
.about-safety { --conflict: var(--risk) }

h3 {
  margin: 0 0 0.5rem;
  color: var(--muted-foreground);
  font: 700 0.74rem var(--font-sans);
  letter-spacing: 0.06em;
  text-transform: uppercase;
}

dialog h2 { font: 700 1.4rem/1.2 var(--font-heading) }
dialog .pair { display: grid; grid-template-columns: 1fr 1fr; gap: 1rem; align-items: start }
dialog .pair > * { min-width: 0 }
dialog footer .forecast { flex: 1; align-self: center }

/* A date that's half typed reads as a blank, which isn't what she wants forecast. */
dialog:has(input:invalid) .forecast { visibility: hidden }

@media (prefers-reduced-motion: reduce) {
  * { transition: none !important; animation: none !important }
}
