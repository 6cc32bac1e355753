.verdict { margin: 0 0 0.7rem; font: 600 1.05rem/1.3 var(--font-heading) }
.on-length { margin: -0.4rem 0 0.7rem; font-size: 0.85rem; line-height: 1.4; color: var(--muted-foreground) }
.notes { display: grid; grid-template-columns: minmax(0, 1fr); gap: 0.5rem; margin: 0; padding: 0; list-style: none }

.note { border: 1px solid var(--rule); border-radius: 10px; scroll-margin: 0.8rem }
.note:hover { border-color: var(--ink) }
#selected-note { border-color: var(--ink); box-shadow: 0 0 0 1px var(--ink) }

.note > button { display: flex; align-items: start; justify-content: start; gap: 0.6rem; width: 100%; padding: 0.6rem 0.7rem; text-align: start }
.note > button > span { min-width: 0 }
strong { font-size: 0.92rem }
small { display: block; overflow: hidden; color: var(--muted-foreground); text-overflow: ellipsis; white-space: nowrap }

.pin {
  flex: none;
  width: 1.45rem;
  border-radius: 50%;
  background: var(--pen);
  font: 700 0.8rem/1.45rem var(--font-sans);
  text-align: center;
}

.detail { display: grid; gap: 0.65rem; padding: 0 0.8rem 0.8rem }
.detail p, .peek p { margin: 0; font-size: 0.88rem; line-height: 1.45 }
.note > .teach { margin: 0; padding: 0 0.8rem 0.7rem; text-align: end }
.advice { color: var(--ink); font-weight: 600 }

figure { margin: 0; padding-inline-start: 0.65rem; border-inline-start: 3px solid var(--ink) }
figure.earlier { --ink: var(--trail); --pen: var(--earlier-bright) }
figcaption { display: flex; align-items: center; justify-content: space-between }
.edit { flex: none; display: inline-flex; align-items: center; gap: 0.25rem; font-size: 0.78rem }
blockquote { margin: 0; padding: 0; border: 0; color: inherit; font: 0.98rem/1.4 var(--font-heading); overflow-wrap: anywhere }
mark { padding: 0 0.1em; border-radius: 3px; background: var(--pen); color: inherit }

.readings { margin: 0; padding: 0; list-style: none; font-size: 0.85rem }
.readings li { display: flex; align-items: baseline; justify-content: space-between; gap: 0.5rem; margin: 0; overflow-wrap: anywhere }

.peek {
  position: sticky;
  bottom: 0;
  display: grid;
  gap: 0.3rem;
  max-height: 35dvh;
  padding: 0.6rem 1rem 0.8rem;
  border-top: 3px solid var(--ink);
  background: color-mix(in srgb, var(--pen) 18%, var(--paper));
  overflow-y: auto;
}

@media (min-width: 64rem) { .peek { display: none } }

footer { display: grid; gap: 0.4rem; margin: 1rem 0.2rem 0; font-size: 0.8rem; color: var(--muted-foreground) }
footer p { margin: 0 }
.legend span { margin-inline: 0.15em }
footer mark { margin-inline-end: 0.3rem; padding: 0.1rem 0.45rem; color: var(--foreground) }
