.trial { padding: 0.7rem; border-radius: 10px; background: var(--desk) }
.trial .gist { margin-top: 0.5rem }

section { margin: 1.1rem 0.2rem 0 }
h3 { margin: 0; font: 700 1.15rem var(--font-heading) }
p { margin: 0.15rem 0 0.4rem; font-size: 0.82rem; line-height: 1.4; color: var(--muted-foreground) }
.house-style { margin: 0.7rem 0.2rem 0 }
ul { margin: 0; padding: 0; list-style: none }

li {
  display: flex;
  flex-wrap: wrap;
  align-items: center;
  justify-content: space-between;
  gap: 0.1rem 0.6rem;
  margin: 0;
  padding: 0.35rem 0;
  border-top: 1px solid var(--rule);
}

.example { font: 1rem/1.35 var(--font-heading) }
.gist { display: flex; flex-wrap: wrap; gap: 0.25rem; margin-inline-start: auto }
.fact { padding: 0.1rem 0.5rem; border-radius: 1rem; background: var(--pen, var(--earlier-wash)); font-size: 0.74rem }
