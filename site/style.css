@import "stet/look";

@palette { color: #33597f; gray: warm; buttons: ink }

:root {
  --radius: 5px;
  --font-heading: "Iowan Old Style", Charter, "Bitstream Charter", Georgia, serif;
  --background: light-dark(#fbf9f4, #171614);
  --rule: light-dark(#e4dfd3, #34312c);
  --shade: light-dark(#f4eee0, #24211c);
  --closed: light-dark(#3f8a6a1f, #86c9a821);
  --firm: light-dark(#33597f, #86b1dc);
  --incomplete: light-dark(#8fb0cf, #476787);
  --estimate: light-dark(#ad4c0c, #f29a5a);
}

h1, h2 { font-family: var(--font-heading) }

/* Balanced lines would break a question in the middle of its date. */
dialog h2 { text-wrap: wrap }

/* An estimate is set apart in text, as it is in the chart. */
.estimated { color: var(--estimate); font-style: italic }

.eyebrow {
  color: var(--muted-foreground);
  font: 600 0.72rem/1.4 var(--font-sans);
  letter-spacing: 0.08em;
  text-transform: uppercase;
}

.panel { padding-top: 0.6rem; border-top: 2px solid var(--foreground) }
.panel h2 { flex: 1; margin: 0; font-size: 1.25rem; line-height: 2rem }
.panel > header { display: flex; align-items: center }
.panel > p { min-height: 3lh; margin: 0.1rem 0 0.7rem; color: var(--muted-foreground) }
