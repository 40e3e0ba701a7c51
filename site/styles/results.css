.results { max-width: 76rem; }

/* A name may be 40 letters with no space. */
.results :is(.finding, .pick) { min-width: 0; }
.pick { text-align: left; white-space: normal; overflow-wrap: anywhere; }

.lessons { margin-top: 1.25rem; }
.lessons [aria-current="page"] { border-color: var(--ink); background: var(--ink); color: var(--paper); }

.results > .inbox { margin-top: 1.25rem; }
.results > .alert { margin-top: 2rem; }

/* What's dropped in the field can't be read, even in the moment before it's emptied. */
#hand-ins { height: 5.5rem; color: transparent; caret-color: var(--foreground); field-sizing: fixed; resize: none; }

.inbox p { margin: 0 0 0.25rem; font-weight: 700; }
.receipts { max-height: 16rem; margin: 0; padding-left: 2.5rem; overflow-y: auto; }
.receipts li { margin: 0.15rem 0; }

/* A chart fills a projector's screen, and can be read from the back of the room. */
.board { --plot-height: clamp(15rem, 100vh - 20.5rem, 60vw); margin-top: 2rem; outline: none; scroll-margin-top: 3.75rem; }
.board > header { display: flex; flex-wrap: wrap; gap: 0.5rem 1.5rem; align-items: center; justify-content: space-between; }
.board > header > div { min-width: 0; }
.board h2 { margin: 0; font-size: clamp(1.4rem, 3vw, 2.1rem); line-height: 1.15; }
.board figure { margin: 0.5rem 0 0; }
.board .invitation { color: var(--muted-foreground); }
.board .plot:has(.invitation) .last-known { animation: none; }

@media (width < 48rem) {
  .board .segmented button { padding-inline: 0.5rem; font-size: 0.875rem; }
}

.student { color: var(--muted-foreground); }
.middle { color: var(--pencil); }
.chosen { color: var(--crayon); }
.own { --pencil: var(--crayon); }
.line.student { stroke-width: 2px; opacity: 0.6; }
.crowded .line.student { stroke-width: 1.5px; opacity: 0.25; }
.line.middle { stroke-width: 7px; }
.line.chosen { stroke-width: 4px; stroke-dasharray: 10 8; }

@media (prefers-reduced-motion: no-preference) {
  .sweeping { animation: sweep 1.8s linear; }
}

@keyframes sweep {
  from { clip-path: inset(-1rem 100% -1rem 0); }
  to { clip-path: inset(-1rem -1rem -1rem 0); }
}

.key { display: flex; flex-wrap: wrap; gap: 0.1rem 1.5rem; justify-content: center; margin: 0.5rem 0 0; font-weight: 700; }
.key span { min-width: 0; }
.key span::before { content: ""; display: inline-block; width: 1.5rem; margin-right: 0.5rem; border-top: 4px solid; border-radius: 4px; vertical-align: middle; }
.key .student::before { border-width: 2px; }
.key .middle::before { border-width: 7px; }
.key .chosen::before { border-top-style: dashed; border-radius: 0; }

.mistakes h3, .own > h3 { margin: 1.25rem 0 0.5rem; font-size: 1.2rem; }
.mistakes p { margin: 0; }
.counts { display: flex; flex-wrap: wrap; gap: 0.5rem; margin: 0; padding: 0; list-style: none; }
.counts li { margin: 0; padding: 0.3rem 0.8rem; border: 1px solid var(--rule); border-radius: 8px; }
.counts strong { color: var(--pencil); white-space: nowrap; }

#students { margin-top: 2rem; outline: none; scroll-margin-top: 3.75rem; }
#students > :is(h3, p), #students h2 { margin: 0; }
#students h2 { font-size: clamp(1.4rem, 3vw, 2.1rem); }
#students h3 { font-size: 1.5rem; }
#students tr { --row-background: var(--sheet); }
#students th { background: var(--sheet); }
#students td { white-space: normal; }
#students .which { flex-basis: 100%; } /* On a phone’s card, the habits get a line of their own. */
#students .chosen { min-width: 0; font-weight: 700; }
#students tr:has([aria-pressed="true"]) { --row-background: color-mix(in srgb, var(--crayon) 12%, var(--sheet)); }
.pick[aria-pressed="true"] { color: var(--crayon); font-weight: 700; }

@media (min-width: 48rem) {
  .board .finding, .counts { font-size: 1.1rem; }
  .board :is(.finding, .mistakes, .own) > h3 { font-size: 1.5rem; }
  .board :is(.chart, .anchor .tag, figcaption, .key) { font-size: 1.15rem; }
  .board > header .kicker { font-size: 0.95rem; }
  .board .chart { margin-right: 1.5rem; }
  .board :is(.line.real, .line.known) { stroke-width: 5px; }
}
