.scene { display: block; width: 100%; height: auto; border-radius: var(--radius); }

/* Whatever holds the scene turns its lamp on by setting --lamp to 1. */
.glow { opacity: var(--lamp, 0); transition: opacity 0.25s; }
