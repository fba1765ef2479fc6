.masthead {
  position: sticky;
  top: 0;
  z-index: 5;
  display: flex;
  align-items: center;
  gap: 0.75rem;
  padding: 0.5rem max(1.5rem, 50% - 42.5rem);
  border-bottom: 1px solid var(--border);
  background: var(--panel);
}

hgroup { flex: 1; margin: 0; }
h1 { font-size: 1.4rem; line-height: 1.1; }
hgroup p { margin: 0; color: var(--muted-foreground); font-size: 0.8125rem; }
.tools { display: flex; gap: 0.25rem; }

.verdict {
  padding: 0.3rem 0.75rem;
  border-radius: 1rem;
  background: var(--enamel);
  color: var(--cream);
  font-weight: 700;
  white-space: nowrap;
}

.verdict.none { background: var(--corn); color: #33270a; }

@media (max-width: 44rem) {
  .masthead { gap: 0.4rem; padding-inline: 1rem; }
  h1 { font-size: 0.95rem; }
  img, hgroup p { display: none; }
  .tools { gap: 0; }
  .verdict { padding-inline: 0.6rem; font-size: 0.8125rem; }
}

@media print {
  .masthead { position: static; }
  .tools { display: none; }
}
