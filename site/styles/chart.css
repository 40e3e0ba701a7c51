.chart {
  display: grid;
  grid-template: var(--plot-height, clamp(15rem, 42vh, 22rem)) 2rem / auto 1fr;
  column-gap: 0.5rem;
  margin: 1.5rem 1rem 0 0;
  font-size: 0.8rem;
  font-variant-numeric: tabular-nums;
  color: var(--muted-foreground);
  user-select: none;
  -webkit-user-select: none;
}

.values { display: flex; flex-direction: column-reverse; justify-content: space-between; }
.values span { line-height: 0; text-align: right; }
.years { position: relative; grid-column: 2; }
.years span { position: absolute; top: 0.6rem; translate: -50%; white-space: nowrap; }

.plot { position: relative; }
.unknown { position: absolute; inset: 0; background: var(--highlight); }
.gridline { position: absolute; inset-inline: 0; border-top: 1px solid var(--rule); }
.plumb-line { position: absolute; bottom: -0.5rem; border-left: 1px dotted var(--ink); translate: -50%; }

.layer { position: absolute; inset: 0; width: 100%; height: 100%; overflow: visible; }
.layer * { vector-effect: non-scaling-stroke; }

.known, .real, .last-known, .anchor { color: var(--ink); }
.drawn { color: var(--pencil); }

.line {
  fill: none;
  stroke: currentColor;
  stroke-width: 3.5px;
  stroke-linecap: round;
  stroke-linejoin: round;
}

.dot {
  position: absolute;
  width: 11px;
  height: 11px;
  border-radius: 50%;
  background: currentColor;
  translate: -50% -50%;
  pointer-events: none;
}

.tag {
  position: absolute;
  right: 0;
  bottom: calc(100% + 0.35rem);
  padding: 0 0.3rem;
  border-radius: 4px;
  background: color-mix(in srgb, var(--sheet) 88%, transparent);
  font-size: 0.875rem;
  font-weight: 700;
  white-space: nowrap;
}

.tag.below { top: calc(100% + 0.35rem); bottom: auto; }

/* The last known value is centered under its year, unless it would then stick out at one side. */
.anchor { grid-column: 2; container-type: inline-size; padding-top: 0.1rem; }
.anchor .tag {
  position: static;
  display: block;
  width: fit-content;
  line-height: 1.1;
  white-space: normal;
  translate: clamp(0px, var(--x) - 50%, 100cqw - 100%);
}

/* Where there's room, the labels that move go ahead of their lines, and don't cover them. */
@media (min-width: 48rem) {
  .chapter .chart { margin-right: 7rem; }

  :is(.readout, .current) .tag {
    inset: auto auto 50% calc(100% + 0.2rem);
    width: max-content;
    max-width: 7.2rem;
    line-height: 1.25;
    white-space: normal;
    text-wrap: balance;
  }

  .readout .tag.below { top: 50%; bottom: auto; }
}
