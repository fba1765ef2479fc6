ol {
  display: grid;
  grid-template-columns: repeat(auto-fit, minmax(14rem, 1fr));
  gap: 0.75rem 2rem;
  margin: 0;
  padding: 0;
  list-style: none;
}

li { margin: 0; counter-increment: step; }
b { display: block; }
b::before { color: var(--good); content: counter(step) ". "; }
