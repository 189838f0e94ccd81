.welcome { display: grid; grid-template-columns: 1fr 1fr; align-items: center; gap: 3rem }
.welcome :global(.sign-in) { margin-inline: 0 }
h1 { font-size: clamp(1.9rem, 4.5vw, 3rem); line-height: 1.1 }
.pitch { max-width: 30rem; color: var(--muted-foreground); font-size: 1.1rem }

@media (width < 50rem) {
  .welcome { grid-template-columns: minmax(0, 1fr); gap: 1.5rem }
}
