.page { position: relative; flex: 1 0 auto; min-height: 14rem }

/* These two have to wrap in just the same places, so a highlight may never change a word's width. */
.backdrop, textarea {
  box-sizing: border-box;
  margin: 0;
  padding: 1.1rem 1.4rem;
  border: 0;
  font: 1.125rem/1.85 var(--font-heading);
  font-kerning: none;
  font-variant-ligatures: none;
  letter-spacing: normal;
  white-space: pre-wrap;
  text-wrap: wrap;
  overflow-wrap: break-word;
}

.backdrop { color: transparent; user-select: none }

textarea {
  position: absolute;
  inset: 0;
  width: 100%;
  height: 100%;
  max-height: none;
  field-sizing: fixed;
  background: transparent;
  border-radius: 0;
  box-shadow: none;
  outline: none;
  overflow: hidden;
  resize: none;
}

span, mark { padding-block: 0.15em; color: transparent }

.understood {
  text-decoration: underline dotted color-mix(in srgb, var(--trail) 75%, transparent) 2px;
  text-underline-offset: 0.28em;
}

.underfoot { background: light-dark(#f4eed9, #30362f) }

mark { background: var(--pen); border-radius: 4px }
mark.kind-doubt { text-decoration: underline wavy var(--ink) 1px; text-underline-offset: 0.25em }

.role-accused, .role-earlier, .role-evidence { text-decoration: none }
.role-accused mark { box-shadow: 0 0 0 2px var(--ink); position: relative }
.role-earlier_sentence, .role-evidence { background: var(--earlier-wash) }
.role-evidence { border-bottom: 2px solid var(--trail) }

.role-earlier {
  position: relative;
  background: var(--earlier-bright);
  border-radius: 4px;
  box-shadow: 0 0 0 2px var(--trail);
}
