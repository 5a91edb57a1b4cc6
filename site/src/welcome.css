.hero, .start {
  display: grid;
  grid-template-columns: minmax(0, 5fr) minmax(0, 3fr);
  gap: 1.5rem 3rem;
  align-items: center;
}

.hero { --lamp: 1; --gap: 1.25rem; }
h1 { font-size: clamp(2rem, 4.2vw, 3.1rem); line-height: 1.12; }
h1 em { display: block; color: var(--lamplight); }
.lead { max-width: 36rem; font-size: 1.15rem; color: var(--muted-foreground); }

ol { display: grid; gap: 1rem; margin: 0; color: var(--muted-foreground); }
li::marker { color: var(--lamplight); font-weight: 700; }
li b { display: block; color: var(--foreground); }

@media (max-width: 50rem) {
  .hero, .start { grid-template-columns: minmax(0, 1fr); }
}
