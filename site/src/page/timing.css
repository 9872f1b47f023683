.times {
  display: flex;
  flex-wrap: wrap;
  gap: 0.5rem 1rem;
  align-items: center;
  margin-bottom: 0.6rem;
  padding: 0.5rem 0.75rem;
  border: 1px solid var(--input);
  border-radius: 10px;
}

label { display: grid; grid-template-columns: 2.2rem auto; gap: 0.5rem; align-items: center; }
input { width: 8.5rem; font-family: var(--figures); }
p { flex: 1 1 14rem; margin: 0; font-size: 0.85rem; }

/* Here the offender stays above its repairs, and would cover the fields. */
@media (min-height: 46rem) and (min-width: 52rem) {
  .times { scroll-margin-top: 70vh; }
}
