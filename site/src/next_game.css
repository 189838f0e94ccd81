.next-game {
  display: flex;
  flex-wrap: wrap;
  align-items: center;
  justify-content: space-between;
  gap: .75rem;
  border-color: color-mix(in srgb, var(--primary) 45%, transparent);
  background: linear-gradient(100deg, color-mix(in srgb, var(--primary) 14%, var(--card)), var(--card) 70%);
}

.next-game h2 { font: 700 1.35rem var(--font-heading) }
.next-game > * { margin: 0 }
