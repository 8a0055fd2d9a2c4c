.entries { flex: 1; min-height: 0; margin: 0 -1rem; padding: 0 1rem 1rem; overflow-y: auto }

.lead { margin-bottom: 0.7rem; font-size: 0.85rem; color: var(--muted-foreground) }
strong { color: var(--foreground) }

ul { margin: 0; padding: 0; list-style: none }

li {
  display: flex;
  flex-wrap: wrap;
  align-items: center;
  gap: 0.3rem 0.5rem;
  min-height: 2.8rem;
  margin: 0;
  padding: 0.5rem 0;
  border-top: 1px solid var(--line);
}

small { margin-inline-start: auto; color: var(--muted-foreground) }
.carried small { color: var(--sunlight) }
.safe small { color: var(--signal) }

.place { width: auto; font-weight: 600 }
.place::before { margin-inline-end: 0.5rem }
.find .place::before { content: "◆"; color: var(--signal) }
.safe .place::before { content: "✓" }
.refuge .place::before { content: "▲"; color: var(--sunlight) }
.shadow .place::before { content: "●"; color: var(--lasting-shadow) }

.note { flex-basis: 100%; font: italic 0.95rem/1.35 var(--font-heading); color: #cfc6b0 }

.day { flex-basis: 100%; display: flex; gap: 1px }
.day span { flex: 1; height: 0.6rem; background: var(--line) }
.day .open { background: var(--sunlight) }
.day .now { outline: 2px solid white }
