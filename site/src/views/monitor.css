.marquee {
  display: flex;
  align-items: end;
  justify-content: space-between;
  gap: 1rem;
  padding: 0 0.4rem;
}

h1 { margin: 0; font-size: clamp(1.15rem, 3.6vw, 1.7rem); line-height: 1.15; }
hgroup { display: block; min-width: 0; overflow-wrap: anywhere; }

.monitor {
  position: relative;
  container: monitor / inline-size;
  padding: 1.5rem var(--bezel) 0;
  border-radius: calc(var(--bezel) * 1.3);
  background: linear-gradient(#ece4d2, #d5cab3);
  box-shadow: inset 0 2px 0 #fff9, inset 0 -4px 0 #0002, 0 1.5rem 5rem -1rem #6a55ff38;
}

.caption, .mark {
  position: absolute;
  top: 0.16rem;
  margin: 0;
  padding: 0 0.8rem;
  border-radius: 1rem;
  background: var(--ink);
  font: var(--label-font);
  line-height: 1rem;
  letter-spacing: 0.08em;
  text-transform: uppercase;
  white-space: nowrap;
}

.caption { left: 50%; translate: -50% 0; }
.mark { right: var(--bezel); background: #4a35c9; }

.glass {
  position: relative;
  overflow: hidden;
  container-type: inline-size;
  box-shadow: 0 0 0 3px #0c0a1c;
}

.chin {
  display: flex;
  flex-wrap: wrap;
  align-items: center;
  justify-content: space-between;
  gap: 0.6rem 1rem;
  padding: 0.85rem 0 1rem;
  background: none;
  color: var(--ink);
}

@media (max-height: 30rem) and (min-width: 36rem) {
  .marquee { align-items: center; }
  h1 { font-size: 1.1rem; }

  .monitor {
    display: grid;
    grid-template-columns: 1fr 15rem;
    align-items: center;
    gap: var(--bezel);
    padding-bottom: var(--bezel);
  }

  /* The screen stays put when the controls beside it gain or lose a row. */
  .glass { align-self: start; }
  .chin { padding: 0; }
}
