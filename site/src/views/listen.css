.listen {
  display: flex;
  align-items: center;
  gap: 0.5rem;
  max-width: 16rem;
  padding: 0.35rem 0.8rem 0.35rem 0.35rem;
  border-radius: 0.9rem;
  background: var(--glass);
}

button { min-width: 6.2rem; font-size: 1rem; font-weight: 700; }
.volume { flex: 1; width: 3rem; min-width: 3rem; }

@media (max-width: 44rem) {
  .listen { flex-wrap: wrap; max-width: 11rem; padding: 0.4rem; }
  button { width: 100%; }
}
