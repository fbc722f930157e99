label {
  display: flex;
  align-items: center;
  justify-content: space-between;
  gap: 0.4rem;
  margin-top: 0.3rem;
  font-size: 0.875rem;
  font-weight: 400;
  overflow-wrap: anywhere;
}

select, input { flex: none; width: 10.4rem; min-height: 1.95rem; padding-block: 0; font-size: inherit }
small { display: block; margin-top: 0.25rem; color: var(--destructive) }
