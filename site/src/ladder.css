.ladder { display: flex; align-items: end; gap: 4px; margin: 0; padding: 0; list-style: none }

.ladder li {
  flex: 1;
  min-width: 0;
  margin: 0;
  padding: 0.5rem 0.4rem;
  border-top: 4px solid var(--border);
  background: var(--muted);
  color: var(--muted-foreground);
}

.ladder li.open {
  border-color: var(--primary);
  background: color-mix(in srgb, var(--primary) 13%, var(--card));
  color: var(--foreground);
}

.ladder li.climbed { background: var(--primary); color: var(--primary-foreground) }
.ladder strong { font-family: var(--font-heading); font-size: 0.95rem }
.ladder small { display: flex; flex-wrap: wrap; align-items: center; gap: 0 0.25rem; color: inherit; font-size: 0.8rem }
