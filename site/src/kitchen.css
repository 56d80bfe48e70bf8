.kitchen {
  display: grid;
  grid-template-columns: minmax(17rem, 21rem) minmax(0, 1fr);
  align-items: start;
  gap: 1.25rem 1.75rem;
}

header { grid-column: 1 / -1; display: flex; align-items: center; gap: 1.75rem; }
.keepsakes { position: relative; flex: none; width: 14.5rem; margin-left: 0.6rem; }
.locket { --portrait-size: 4.4rem; position: absolute; bottom: -0.5rem; left: -0.7rem; }
h1 { margin: 0.1rem 0 0.35rem; font-size: 2.1rem; line-height: 1.15; }
h1 span { font-weight: 400; color: var(--faded); }

aside { position: sticky; top: 1rem; display: grid; gap: 0.6rem; }
.memory { display: grid; gap: 0.3rem; margin-top: 0.7rem; font: 1.02rem/1.4 var(--font-heading); }
.seen { padding-left: 0.6rem; border-left: 3px solid #d9a657; }

.work { display: grid; gap: 0.9rem; }
.work > section { padding-block: 0.25rem 0.75rem; scroll-margin-bottom: 5.5rem; }
.work .aside { margin-top: 0.6rem; }

footer {
  scroll-margin-bottom: 1.5rem;
  display: flex;
  flex-wrap: wrap;
  align-items: center;
  justify-content: end;
  gap: 0.75rem 1.25rem;
}

.waiting {
  padding: 3.5rem 1rem;
  border: 2px dashed var(--rule);
  border-radius: 14px;
  color: var(--faded);
  font: italic 1.05rem var(--font-heading);
  text-align: center;
}

@media (max-width: 47.5em) {
  .kitchen { grid-template-columns: minmax(0, 1fr); }
  header { flex-direction: column; align-items: stretch; gap: 0.9rem; }
  h1 { font-size: 1.7rem; }
  aside { position: static; }
}
