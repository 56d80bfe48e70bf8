.faces { display: flex; flex: none; }
.faces > :global(* + *) { margin-left: -0.7rem; }
.remark { display: flex; align-items: end; gap: 0.7rem; margin-right: 12%; }
.reply { flex-direction: row-reverse; margin: 0 0 0 12%; }

.remark p {
  display: grid;
  padding: 0.6rem 1rem 0.7rem;
  border-radius: 16px 16px 16px 3px;
  background: var(--sheet);
  box-shadow: 0 1px 2px #3b260f30;
  font: 1.12rem/1.4 var(--font-heading);
}

.reply p { border-radius: 16px 16px 3px; background: #e9f1f2; }

@media (max-width: 47.5em) {
  .remark { margin: 0; }
}
