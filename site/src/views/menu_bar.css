header {
  display: flex;
  align-items: center;
  gap: 0.4rem;
  max-width: 72rem;
  height: 3.6rem;
  margin: 0 auto;
  padding: 0 0.4rem;
}

a {
  display: flex;
  align-items: center;
  gap: 0.45rem;
  color: #c3bddd;
  font-weight: 600;
  text-decoration: none;
}

.brand {
  gap: 0.6rem;
  margin-right: auto;
  color: #fff;
  font-size: 1.1rem;
  font-style: italic;
  font-weight: 800;
}

.mark {
  width: 1.6rem;
  height: 1.2rem;
  border: 2px solid #ece4d2;
  border-radius: 3px;
  background: linear-gradient(var(--gold) 0 0) top right / 55% 50% no-repeat;
}

nav { display: flex; gap: 0.2rem; }
nav a { padding: 0.4rem 0.7rem; border-radius: 0.5rem; }
nav a:hover, nav a[aria-current] { background: #ffffff17; color: #fff; }

@media (max-width: 26rem) {
  nav a :global(svg) { display: none; }
}
header button { color: #c3bddd; }
header button[aria-pressed]:not(:hover) { background: none; }

@media (max-height: 30rem) {
  header { height: 2.6rem; }
}
