.masthead {
  position: sticky;
  top: 0;
  z-index: 5;
  display: flex;
  gap: 0.75rem;
  align-items: center;
  height: 3.25rem;
  padding: 0 max(0.75rem, 50% - 29rem);
  border-bottom: 1px solid var(--rule);
  background: var(--paper);
  font-size: 0.875rem;
  white-space: nowrap;
}

.masthead .name { display: flex; gap: 0.4rem; align-items: center; margin-right: auto; font: 700 1.1rem var(--font-heading); }
.masthead .name svg { color: var(--pencil); }
.masthead nav { display: flex; gap: 0.25rem; padding: 0.25rem; overflow-x: auto; }
.masthead nav button { flex: none; min-width: 1.7rem; height: 1.7rem; padding: 0 0.5rem; border: 1px dashed var(--muted-foreground); border-radius: 1rem; font-size: 0.8rem; text-align: center; }
.masthead nav .done { border: 1px solid var(--ink); background: var(--ink); color: var(--paper); }

@media (max-width: 40rem) {
  .masthead:has(nav) .name { display: none; }
  .masthead nav { margin-right: auto; }
}

.article {
  max-width: 60rem;
  margin: 0 auto;
  padding: 0 1rem 5rem;
  outline: none;
  overflow-wrap: break-word;
  scroll-margin-top: 4rem;
}

.opening { display: flex; flex-wrap: wrap-reverse; gap: 1rem 2.5rem; align-items: center; justify-content: center; padding-top: 2rem; }
.opening > div { flex: 3 1 24rem; min-width: 0; }
.opening h1 { margin: 0; font-size: clamp(2.2rem, 6vw, 3.2rem); line-height: 1.02; letter-spacing: -0.02em; }
.opening p {
  margin: 0.75rem 0 0;
  font: 1.15rem/1.45 var(--font-heading);
  color: var(--muted-foreground);
  white-space: pre-line;
}

.skyline { flex: 2 1 16rem; max-width: 26rem; }
.sun { fill: light-dark(#f6dc9c, #4a4128); }
.inked path { fill: var(--ink); }
.inked rect { fill: var(--paper); }
.penciled { fill: none; stroke: var(--pencil); animation: arrive 0.6s backwards; }
.penciled path { stroke-width: 1.6; stroke-dasharray: 5 3; }
.penciled rect { opacity: 0.45; }
.water { fill: none; stroke: var(--ink); stroke-width: 2; stroke-linecap: round; opacity: 0.4; }

.article > section { margin-top: 3.25rem; outline: none; scroll-margin-top: 4.5rem; }

.prose h2 { margin: 0.2rem 0 0.6rem; font-size: clamp(1.6rem, 4vw, 2rem); line-height: 1.15; }
.prose p:not(.kicker) { font: 1.2rem/1.55 var(--font-heading); white-space: pre-line; }

@media (min-width: 48rem) {
  .prose { display: grid; grid-template: auto 1fr / 17rem minmax(0, 1fr); column-gap: 2.5rem; }
  .prose > .kicker { margin: 0; }
  .prose > h2 { grid-row: 2; margin-bottom: 0; }
  .prose > h2 + p { grid-area: 1 / 2 / 3; margin: 0; }
}

.kicker {
  font: 700 0.75rem/1.4 var(--font-sans);
  letter-spacing: 0.1em;
  text-transform: uppercase;
  color: var(--muted-foreground);
}

.sheet-of-paper {
  margin: 1.5rem 0 0;
  padding: clamp(0.75rem, 3vw, 1.5rem);
  border: 1px solid var(--rule);
  border-radius: 12px;
  background: var(--sheet);
  box-shadow: 0 10px 30px -20px rgb(60 40 0 / 35%);
}

figcaption { margin: 0; font-size: 1rem; font-weight: 700; color: var(--foreground); }
