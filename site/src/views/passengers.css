ul { display: grid; gap: 0.35rem; margin: 0; padding: 0; list-style: none; outline: none; }
ul:empty { display: none; }
section > button { align-self: start; }

li {
  display: grid;
  grid-template-columns: minmax(2.2rem, 1fr) repeat(4, auto);
  align-items: center;
  gap: 0 0.45rem;
  margin: 0;
  padding: 0.35rem 0.2rem 0.25rem 0.6rem;
  border-left: 3px solid var(--guest);
  border-radius: 6px;
  background: #ffffff08;
}

strong { color: var(--guest); }
small { grid-column: 1 / -1; color: var(--muted-foreground); }

label { display: flex; align-items: center; gap: 0.3rem; color: var(--muted-foreground); font-size: 0.78rem; font-weight: 400; }
select { width: 2.1rem; min-width: 0; min-height: 1.8rem; height: 1.8rem; padding: 0; appearance: none; background-image: none; color: var(--foreground); font-weight: 600; text-align: center; cursor: pointer; }
