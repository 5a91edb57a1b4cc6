.question { --gap: 1rem; }
.question.lit, .question:has(.yes:hover, .yes:focus-visible) { --lamp: 1; }
.question:has(.no:hover, .no:focus-visible) { --lamp: 0; }

/* The least height keeps the buttons in one place from question to question. */
.moment {
  display: grid;
  grid-template-columns: minmax(0, 2fr) minmax(0, 3fr);
  gap: 1rem 1.5rem;
  min-height: 13.25rem;
}

.moment .stack { --gap: 0.6rem; }
h2 { font: 600 1.9rem/1.2 var(--font-heading); }
.when { color: var(--lamplight); font-size: 1.05rem; font-weight: 600; }

.diary { padding-left: 0.8rem; border-left: 2px solid var(--lamplight); }
.diary small { display: block; color: var(--muted-foreground); }
.diary q { font: italic 1.1rem/1.3 var(--font-heading); }

.answers { display: grid; grid-template-columns: 3fr 3fr 2fr; gap: 0.6rem; }
.answers button { height: 3rem; font-size: 1.05rem; font-weight: 600; }
.answers .no { border-color: #46538c; background: #2b3563; color: #fff; }
.answers .no:hover { background: #35417a; }
.answers [aria-pressed="true"] { box-shadow: 0 0 0 2px var(--card), 0 0 0 4px var(--foreground); }
.answers [aria-pressed="false"] { opacity: 0.65; }

@media (max-width: 40rem) {
  .moment { grid-template-columns: minmax(0, 1fr); }
  .moment :global(.scene) { max-width: 13rem; margin: auto; }
  .answers :global(kbd) { display: none; }
  h2 { font-size: 1.4rem; }
}
