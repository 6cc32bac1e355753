.club { --gap: 0.6rem; outline: none }
.club p { margin: 0; font-size: 0.82rem; line-height: 1.4; color: var(--muted-foreground) }
.club p.danger { color: var(--destructive); font-weight: 600 }

.club :global(table) { width: 100%; min-width: 0; table-layout: fixed }
.club :global(:is(th, td)) { padding-inline: 0 0.4rem }
.row > :global(:first-child) { flex: 1 1 7rem; min-width: 0 }

.words { font: 1rem/1.35 var(--font-heading) }
.words, .meaning { white-space: normal; overflow-wrap: anywhere }
.buttons { display: flex; justify-content: end }

.matches { margin: 0; font-size: 0.88rem; font-weight: 600; color: var(--trail) }
.alert { overflow-wrap: anywhere }
