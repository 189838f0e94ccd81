.result {
  display: grid;
  gap: .75rem;
  border-top: 3px solid var(--side);
  background: linear-gradient(color-mix(in srgb, var(--side) 16%, var(--card)), var(--card) 70%);
}

.result h2 { margin-bottom: .25rem; color: var(--side); font: 700 1.7rem var(--font-heading) }
