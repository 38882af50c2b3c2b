.exchange li { flex-wrap: wrap; align-items: center; gap: 0.75rem }
.exchange li > * { align-self: center; margin-block: 0 }
.exchange li > div { flex: 1 1 12rem }
.exchange li > .take-back { flex-basis: 100% }
