.welcome {
  display: grid;
  grid-template-columns: minmax(0, 36rem) minmax(0, 24rem);
  gap: 3rem 5rem;
  place-content: center;
  align-items: center;
  min-height: 100dvh;
  padding: 2.5rem 1.25rem;
}
.stack { --gap: 1.25rem }
h1 { font-size: clamp(2.25rem, 5vw, 3.5rem); line-height: 1.05 }
h1 em { color: var(--primary-text); font-weight: 400 }
.lead { font: 1.25rem / 1.5 var(--font-heading); color: var(--muted-foreground) }
ol { display: grid; gap: 0.6rem; padding-inline-start: 1.25rem }
li::marker { color: var(--primary-text); font-weight: 700 }

@media (width < 56rem) {
  .welcome { grid-template-columns: minmax(0, 36rem) }
}
