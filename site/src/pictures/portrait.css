.portrait {
  display: block;
  flex: none;
  width: var(--portrait-size, 3rem);
  height: var(--portrait-size, 3rem);
  border-radius: 50%;
  box-shadow: 0 0 0 2px var(--portrait-ring, var(--sheet));
}
