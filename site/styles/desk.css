.desk > section { margin-top: 2rem; }
.desk h2 { margin: 0; font-size: 1.6rem; }

.folded { margin-top: 1rem; }

.chart-form { display: grid; gap: 1rem 1.5rem; max-width: none; margin-top: 1rem; --column-width: 13rem; --gap: 1rem; }
.chart-form > :is(.columns, footer) { grid-column: 1 / -1; }
#rows { height: 16.5rem; font-family: ui-monospace, monospace; field-sizing: fixed; }

.preview { --plot-height: 12rem; align-self: center; min-width: 0; }
.line.withheld { stroke-dasharray: 0 7; }
.tag.withheld { font-size: 0.8rem; }
.extremes { margin: 0.5rem 0 0.75rem; font-size: 0.9rem; }

@media (min-width: 48rem) {
  .chart-form { grid-template-columns: 1fr 2.1fr; }
}

.planned { flex: 1; flex-wrap: nowrap; }
