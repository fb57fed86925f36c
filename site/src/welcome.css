.welcome {
  display: grid;
  grid-template-columns: repeat(auto-fit, minmax(min(100%, 22rem), 1fr));
  gap: 2rem 4rem;
  align-content: center;
  align-items: center;
  max-width: 64rem;
  min-height: 100dvh;
  margin-inline: auto;
  padding: 2rem 1.25rem;
}

h1 { font-size: clamp(2rem, 5vw, 3.1rem); line-height: 1.1 }
ol { display: grid; gap: .6rem; padding-inline-start: 1.4rem; color: var(--muted-foreground) }
strong { color: var(--foreground) }
