.speech { flex: none; display: flex; align-items: center; gap: 0.5rem; padding: 0.4rem 0.9rem 0.4rem 0.7rem; border-bottom: 1px solid var(--rule) }
.speech svg { flex: none; width: 3.1rem; overflow: visible }

.speech p {
  margin: 0;
  padding: 0.5rem 0.85rem;
  border-radius: 3px 14px 14px 14px;
  background: var(--desk);
  font: italic 1.05rem/1.25 var(--font-heading);
}

.gauges { display: grid; grid-template-columns: 5fr 6fr 3fr; gap: 0.5rem; margin: 0; padding: 0.55rem 1rem; border-top: 1px solid var(--rule) }
dd { margin: 0; font: 600 1.1rem/1.3 var(--font-heading) }
dd small { font-weight: 400; color: var(--muted-foreground) }
.needle { display: inline; width: 1rem; margin-right: 0.35rem; vertical-align: -0.12em; fill: #dd4a3a }

.controls { display: flex; align-items: center; gap: 0.3rem; padding: 0.55rem 0.6rem 0.55rem 1rem; border-top: 1px solid var(--rule) }
.controls .primary { flex: none; width: 6.8rem }
.controls input { flex: 1; min-width: 0 }
