.welcome {
  display: grid;
  grid-template-columns: repeat(auto-fit, minmax(min(100%, 22rem), 1fr));
  place-content: center;
  align-items: center;
  gap: 3rem;
  max-width: 64rem;
  min-height: 100dvh;
  margin-inline: auto;
  padding: 2rem 1.25rem;
}

.emblem { width: 3rem; height: 3rem; color: var(--primary-text) }
h1 { font-size: clamp(2rem, 5vw, 2.75rem); line-height: 1.1 }
.lead { font-size: 1.2rem }

.steps { display: flex; align-items: end; gap: 4px; margin: 0.5rem 0; padding: 0; list-style: none }

.steps li {
  flex: 1;
  margin: 0;
  padding: 0.6rem;
  border-top: 4px solid var(--primary);
  background: color-mix(in srgb, var(--primary) 12%, var(--background));
  font-family: var(--font-heading);
  font-weight: 600;
}
