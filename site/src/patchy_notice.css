.patchy { border: 1px solid var(--lamplight); border-inline-start-width: 0.5rem; }
.patchy .stack { --gap: 0.5rem; font-size: 1rem; overflow-wrap: anywhere; }
.patchy strong { color: var(--lamplight); font-size: 1.15rem; }
.patchy button { height: auto; max-width: 100%; padding-block: 0.5rem; white-space: normal; }
