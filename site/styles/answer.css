figure { outline: none; scroll-margin-top: 4.5rem; }

.revealed .unknown { opacity: 0.3; }
.unrolling { clip-path: inset(-1rem calc(100% - var(--edge)) -1rem 0); }
.gap { fill: var(--pencil); opacity: 0.12; }
.line.earlier { color: var(--muted-foreground); stroke-width: 1.5px; opacity: 0.45; }
.footnote { margin: 0; font-size: 0.8rem; color: var(--muted-foreground); }
.readout { z-index: 1; }

.plot .layer { scroll-margin: 7rem 0 2rem; }
.legend { display: none; }

@media (width < 48rem) {
  .readout .tag { display: none; }
  .legend { position: absolute; right: -1rem; bottom: 100%; display: flex; gap: 0.75rem; font-weight: 700; white-space: nowrap; }
  .legend :first-child { color: var(--ink); }
  .legend :last-child { color: var(--pencil); }
}

.verdict { animation: arrive 0.5s ease-out; }

@keyframes arrive {
  from { opacity: 0; }
}

.findings {
  display: grid;
  grid-template-columns: repeat(auto-fit, minmax(13rem, 1fr));
  gap: 0.75rem;
  margin-top: 1rem;
}

.finding {
  position: relative;
  display: flex;
  flex-direction: column;
  gap: 0.4rem;
  padding: 0.9rem 1rem;
  border: 1px solid var(--rule);
  border-radius: 8px;
  font-size: 0.9rem;
  line-height: 1.45;
}

.finding > * { margin: 0; }
.finding h3 { display: flex; gap: 0.4rem; align-items: center; font-size: 1.2rem; color: var(--pencil); }
.finding.right h3 { color: var(--success); }

.explanation {
  max-width: 42rem;
  margin: 1.5rem auto 0.5rem;
  font: 1.15rem/1.55 var(--font-heading);
  white-space: pre-line;
}

/* The whole of a finding acts as its button. */
.finding button {
  position: static;
  justify-content: start;
  margin-top: auto;
  padding-top: 0.25rem;
  font-size: 0.8rem;
  text-align: left;
  white-space: normal;
}
.finding button::after { content: ""; position: absolute; inset: 0; }
.finding button[aria-pressed="true"] { color: var(--muted-foreground); text-decoration: none; }
.finding:hover { background: var(--paper); }
.finding:has([aria-pressed="true"]) { border-color: var(--muted-foreground); background: var(--paper); }
.finding details { position: relative; z-index: 1; }

.marks { position: absolute; inset: 0; }
.band { fill: none; stroke: currentColor; stroke-width: 10px; stroke-linecap: round; opacity: 0.3; }
.dot.ring { width: 18px; height: 18px; border: 3px solid; background: var(--sheet); }
.ring .tag { inset: -3px auto auto -3px; padding: 0; line-height: 1.15; text-align: center; }
.tag.digit { width: 1ch; height: 1.15em; padding: 0; visibility: hidden; }

.numbers { --background: var(--sheet); max-width: 42rem; margin: 0.75rem auto 0; font-size: 0.875rem; }
.numbers summary { color: var(--muted-foreground); }
