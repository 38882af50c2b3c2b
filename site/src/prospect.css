.prospect {
  display: flex;
  flex-direction: column;
  gap: 0.5rem;
  padding: 1.25rem;
  border: 1px solid var(--border);
  border-radius: var(--radius);
  background: var(--background);
}
h3 { font-family: var(--font-sans) }
.total { font: 700 1.75rem / 1.1 var(--font-heading) }
.sum { margin-top: -0.25rem }
.result { flex: 1 }
.prospect > :global(button) { margin-top: 0.5rem }
