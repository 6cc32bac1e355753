@import "stet/look";

@palette { color: #2c6e49; gray: warm }

:root {
  --radius: 10px;
  --font-heading: "Iowan Old Style", "Palatino Linotype", Charter, Georgia, "Liberation Serif", serif;

  --desk: light-dark(#f1ecdd, #161a17);
  --paper: light-dark(#fffdf7, #212622);
  --rule: light-dark(#ddd5bf, #39413a);
  --meadow: light-dark(#e9f1d8, #1f2d23);
  --trail: light-dark(#2c6e49, #8fd3a6);
  --earlier-wash: light-dark(#dcf5df, #23402c);
  --earlier-bright: light-dark(#9ce8ae, #2c6a41);
}

/* Each kind of note has a highlighter pen and an ink, wherever it's shown. */
.kind-turn { --pen: light-dark(#ffadc6, #8f2649); --ink: light-dark(#bd1550, #ff9bbb) }
.kind-height { --pen: light-dark(#ffdb4d, #755a00); --ink: light-dark(#935b00, #ffd65c) }
.kind-length { --pen: light-dark(#94dcff, #125a80); --ink: light-dark(#08689c, #8ed7ff) }
.kind-doubt { --pen: light-dark(#e7defa, #453a63); --ink: light-dark(#6a4fb0, #c4b2f5) }

/* An outline takes no room, and shows beside any highlight. */
.club-phrase { border-radius: 4px; outline: 1px solid light-dark(#a9a184, #747f75); outline-offset: 0 }
.club-phrase.passed-over { outline-style: dashed }

/* This keeps the caret from hiding under the note that peeps up on a narrow screen. */
html { scroll-padding-bottom: 11rem }
body { background: var(--desk) }

.panel {
  display: flex;
  flex-direction: column;
  min-width: 0;
  min-height: 0;
  background: var(--paper);
  border: 1px solid var(--rule);
  border-radius: 14px;
  box-shadow: 0 1px 3px #0001;
  overflow: clip;
}

.caption {
  margin: 0;
  font: 600 0.7rem/1.4 var(--font-sans);
  letter-spacing: 0.07em;
  text-transform: uppercase;
  color: var(--muted-foreground);
}
