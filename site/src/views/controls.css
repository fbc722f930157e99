label {
  display: grid;
  grid-template-columns: 7.6rem minmax(0, 1fr);
  align-items: center;
  gap: 0.4rem;
  margin-top: 0.3rem;
  font-size: 0.93rem;
  font-weight: 400;
  overflow-wrap: anywhere;
}

select, input { width: 100%; min-height: 1.95rem; padding-block: 0; font-size: inherit }
small { display: block; margin-top: 0.25rem; color: var(--destructive) }
