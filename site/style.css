@import "stet/look";

@palette { color: #f5b942; gray: cool }

:root {
  --font-size: 16px;
  --font-heading: "Iowan Old Style", Palatino, Charter, Georgia, serif;
  --radius: 10px;
  --background: light-dark(#fff, #0e1220);
  --card: light-dark(#fff, #171c2e);
  --popover: light-dark(#fff, #171c2e);
  --secondary: light-dark(#eef0f5, #252b42);
  --accent: light-dark(#eef0f5, #252b42);
  --muted: light-dark(#eef0f5, #20263b);
  --input: light-dark(#7d8294, #8189a8);
  --border: light-dark(#d9dce5, #2a3049);
  --well: light-dark(#eef0f5, #0c101c);
  --lamplight: light-dark(#946200, #ffc857);
}

.page { max-width: 76rem; margin: 0 auto; padding: 0 clamp(0.75rem, 3vw, 2rem) 3rem; }
.screen { display: grid; grid-template-columns: minmax(0, 1fr); gap: 1.25rem; padding: 0; }

/* The look draws no ring around a heading that code has given the focus. */
.screen :is(h1, h2, .empty):focus-visible {
  margin-inline: -0.4rem;
  padding-inline: 0.4rem;
  border-radius: 0.4rem;
  outline: 2px solid var(--lamplight);
  outline-offset: -1px;
}

.screen hgroup > :focus-visible { width: fit-content; }

.masthead {
  display: flex;
  flex-wrap: wrap;
  gap: 0.5rem 2rem;
  align-items: center;
  justify-content: space-between;
  padding: 1rem 0 1.25rem;
}

.title { display: flex; gap: 0.5rem; align-items: center; font: 600 1.3rem var(--font-heading); }
.title svg { color: var(--lamplight); }

.with-aside {
  display: grid;
  grid-template-columns: minmax(0, 1fr) 22rem;
  gap: 1.25rem;
  align-items: start;
}

@media (max-width: 62rem) {
  .with-aside { grid-template-columns: minmax(0, 1fr); }
}

.rooms button { padding-inline: 1rem; border-radius: 2rem; }
.rooms [aria-pressed="true"] { border-color: var(--lamplight); color: var(--lamplight); }
