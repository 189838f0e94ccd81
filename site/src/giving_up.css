.offers { padding-block: .75rem }
.offers p { flex: 1 1 10rem; margin: 0; color: var(--primary-text); overflow-wrap: anywhere }

@media (width < 50rem) {
  .offers { order: -1 }
}
