.result > header { margin: 0; }
h2 { font: 600 1.6rem var(--font-heading); }

.halves { display: grid; grid-template-columns: minmax(0, 3fr) minmax(0, 2fr); gap: 1.5rem 2.5rem; }
.halves .stack { --gap: 0.6rem; }

.figures { display: flex; flex-wrap: wrap; gap: 0.5rem 2.5rem; margin: 0 0 0.5rem; }
.figures dt { color: var(--muted-foreground); font-weight: 400; }
.figures dd { margin: 0; color: var(--lamplight); font: 600 1.9rem/1.2 var(--font-heading); }
.figures .cost dd { color: var(--foreground); }

.part { padding-bottom: 0.6rem; border-bottom: 1px solid var(--border); }
.part h3 { display: flex; gap: 0.4rem; align-items: center; margin-bottom: 0.25rem; }
.part .figures { margin: 0; }

.darkness { margin-block: 0.5rem 0.25rem; border: 1px solid var(--lamplight); font-size: 1rem; }
.darkness strong { color: var(--lamplight); }

.lit-bar { display: grid; grid-template-columns: 7.5rem 1fr 8.5rem; align-items: center; }
.lit-bar :last-child { text-align: end; }
.lit-bar i { height: 0.7rem; border-radius: 1rem; background: #6e7592; }
.lit-bar.advised i { background: var(--lamplight); }

.halves .cut-outs { --gap: 0.15rem; }

.wishes { padding: 1rem; border-radius: var(--radius); background: var(--well); }
.wishes h3 { text-wrap: wrap; }

.pips { display: flex; flex-wrap: wrap; gap: 0.35rem; }
.pips span { display: flex; padding: 0.5rem; border-radius: 50%; background: var(--secondary); }
.pips .pip-kept { color: var(--lamplight); }
.pips .pip-broken { background: #e0788f; color: #1b0a10; }

.regrets { display: grid; gap: 0.75rem; margin: 0; padding: 0; list-style: none; }
.regrets li { padding-left: 0.75rem; border-left: 2px solid #e0788f; }
.regrets p { color: var(--muted-foreground); }

@media (max-width: 55rem) {
  .halves { grid-template-columns: minmax(0, 1fr); }
}
