p { margin: 0 }

.welcome {
  display: flex;
  flex-wrap: wrap;
  align-items: center;
  gap: 0.5rem 1rem;
  padding: 0.5rem 0.5rem 0.5rem 1rem;
  border-radius: var(--radius);
  background: color-mix(in oklab, #e896a8 20%, var(--sheet));
}

.welcome p { flex: 1 1 18rem }
