.room-code { padding: 0; background: none; font-size: 1.4rem; letter-spacing: .08em; color: var(--primary-text) }
