.app { display: flex; flex-direction: column; min-height: 100dvh }

.masthead {
  display: flex;
  flex-wrap: wrap;
  align-items: center;
  gap: 0.6rem 0.8rem;
  padding: 0.65rem 1.1rem;
  background: #1f4d35;
  color: #fdfaf0;
}

.masthead > :global(svg) { width: 2rem; height: 2rem; color: #ffdb4d }
hgroup { flex: 1 1 15rem; display: block }
h1 { margin: 0; font-size: 1.4rem; line-height: 1.2; color: inherit }
hgroup p { margin: 0; font-size: 0.85rem; color: #cfe5d2 }

main {
  flex: 1;
  display: grid;
  grid-template-columns: minmax(0, 1fr);
  gap: 0.9rem;
  box-sizing: border-box;
  width: 100%;
  max-width: 110rem;
  margin-inline: auto;
  padding: 0.9rem;
}

.directions:has(:global(textarea):focus) { border-color: var(--trail) }

.directions > header {
  display: flex;
  align-items: center;
  justify-content: space-between;
  gap: 0.5rem;
  flex: none;
  min-height: 2.7rem;
  padding: 0 0.6rem 0 1.4rem;
  border-bottom: 1px solid var(--rule);
}

.scroller { flex: 1; display: flex; flex-direction: column; overflow-y: auto; scroll-padding-block: 2rem }

@media (44rem <= width < 64rem) {
  main { grid-template: auto 1fr / minmax(0, 1fr) minmax(0, 1fr) }
  .directions { grid-row: span 2 }
}

/* Where the panels are stacked, the sketch comes next after the text. */
@media (width < 64rem) { .margin { order: 1 } }

/* editor.stet and notes.css go by this width too. */
@media (min-width: 64rem) {
  .app { height: 100dvh; min-height: 38rem }
  main { min-height: 0; grid-template: minmax(0, 1fr) / minmax(0, 10fr) minmax(18rem, 7fr) minmax(0, 10fr) }
}
