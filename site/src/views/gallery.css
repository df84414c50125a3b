.gallery { display: grid; gap: 1.1rem; max-width: 72rem; margin: 0 auto; padding: 0.6rem 0 3rem; }
.total { margin: 0; color: var(--gold); font-weight: 700; }

.quilt {
  display: grid;
  grid-template-columns: repeat(auto-fill, minmax(clamp(9.5rem, 20vw, 15rem), 1fr));
  gap: 1.1rem clamp(0.6rem, 1.5vw, 1.1rem);
  margin: 0;
  padding: 0 0.4rem;
  list-style: none;
}

li { min-width: 0; margin: 0; }

.patch {
  position: relative;
  display: block;
  width: 100%;
  padding: 0;
  overflow: hidden;
  border: 3px solid #ece4d2;
  border-radius: 0.4rem;
  transition: border-color 0.15s, translate 0.15s;
}

.patch > :global(svg) { display: block; width: 100%; height: auto; aspect-ratio: 1.6; }
.patch:hover:enabled { border-color: var(--gold); translate: 0 -3px; }
.patch:disabled { border-color: #ffffff22; opacity: 1; }

.lock {
  position: absolute;
  inset: 0;
  display: grid;
  place-items: center;
  background: #0e0c1dc4;
  font-size: 1.4rem;
}

li h2 { margin: 0.45rem 0 0; font-size: 0.98rem; overflow-wrap: anywhere; }

li p {
  display: flex;
  align-items: center;
  justify-content: space-between;
  margin: 0;
  color: #a9a3c7;
}

li .assisted {
  width: fit-content;
  padding: 0 0.6rem;
  border-radius: 1rem;
  background: #4a35c9;
  color: #fff;
  font: var(--label-font);
  letter-spacing: 0.08em;
  text-transform: uppercase;
}

.ordinal { color: var(--gold); }

section {
  display: grid;
  gap: 0.9rem;
  margin-top: 1rem;
  padding-top: 1.4rem;
  border-top: 1px solid #ffffff1f;
  outline: none;
}

section header {
  display: flex;
  flex-wrap: wrap;
  align-items: center;
  gap: 0.5rem;
  padding: 0 0.4rem;
}

section header h2 { margin: 0 auto 0 0; }
.nothing { margin: 0 0.4rem; color: #a9a3c7; }
.actions { display: flex; }
