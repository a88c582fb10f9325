.kept { align-self: center; font-weight: 700; color: var(--primary-text); }
