.message {
  align-self: start;
  justify-self: start;
  max-width: 85%;
  padding: 0.6rem 0.9rem;
  border: 1px solid var(--border);
  border-inline-start: 3px solid var(--their-cloth);
  border-radius: var(--radius);
  background: var(--card);
}
.own { align-self: end; justify-self: end; border-inline-start-color: var(--my-cloth) }
small { color: var(--muted-foreground) }
.message p { margin: 0; white-space: pre-wrap; overflow-wrap: anywhere }
form { max-width: none }
