footer { --gap: 0.5rem; margin-top: auto }
