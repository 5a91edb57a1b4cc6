.standing b { color: var(--lamplight); }

.upcoming { display: grid; gap: 0.3rem; margin: 0; padding: 0; color: var(--muted-foreground); }
.upcoming li { display: flex; justify-content: space-between; margin: 0; font-size: 0.95rem; }
.upcoming li:first-child { color: var(--lamplight); }

.pause {
  display: grid;
  gap: 1.25rem;
  place-content: center;
  justify-items: center;
  align-self: stretch;
  padding-block: 3rem;
  text-align: center;
}

.pause > :global(svg) { width: 3.5rem; height: 3.5rem; color: var(--lamplight); }
.pause h2 { font: 600 2rem/1.2 var(--font-heading); }
.pause p { max-width: 32rem; margin-inline: auto; color: var(--muted-foreground); }
.pause .row { justify-content: center; }
