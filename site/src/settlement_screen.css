h1 a { color: inherit; text-decoration: none }
h1 a:hover { text-decoration: underline }

.steps { display: flex; gap: 0.75rem; margin-block: 1.5rem; padding: 0; list-style: none; color: var(--muted-foreground) }
.steps li { display: flex; flex: 1 1 auto; align-items: center; gap: 0.5rem; margin: 0 }
.steps li:last-child { flex: none }
.steps li:not(:last-child)::after { content: ""; flex: 1; border-top: 1px solid var(--border) }
.marker { display: grid; flex: none; place-items: center; width: 1.75rem; height: 1.75rem; border: 1px solid var(--input); border-radius: 50% }
.done .marker { border-color: transparent; background: var(--selected); color: var(--primary-text) }
[aria-current] { color: var(--foreground); font-weight: 600 }
[aria-current] .marker { border-color: transparent; background: var(--primary); color: var(--primary-foreground) }

.panel { padding: clamp(1rem, 3vw, 1.75rem) }
.panel > :global(p) { max-width: 46rem }

.unfinished { --gap: 0.35rem; border-inline-start: 4px solid var(--warning-mark) }

.departure, .partner, .revised { overflow-wrap: anywhere }

.party { display: grid; gap: 0.15rem }
.party :global(p) { margin: 0 }

@media (width < 40rem) {
  .steps li { flex-direction: column; flex: 1 1 0; gap: 0.25rem; font-size: 0.8rem; text-align: center }
  .steps li:last-child { flex: 1 1 0 }
  .steps li:not(:last-child)::after { content: none }
}
