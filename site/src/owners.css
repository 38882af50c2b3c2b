h3 { font: 700 1.2rem / 1.3 var(--font-heading) }
.others li { flex-wrap: wrap; justify-content: space-between }
.others li > div:first-child { flex: 1 1 16rem }
.others li > :global(.shelf) { flex: 0 1 auto }
.match a.button { height: auto; padding-block: 0.35rem; white-space: normal }
