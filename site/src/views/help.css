.steps {
  display: grid;
  grid-template-columns: repeat(auto-fit, minmax(13rem, 1fr));
  gap: 0.7rem 1.5rem;
  width: 100%;
  margin: 0;
  padding: 0.3rem 0.4rem;
  list-style: none;
}

.stacked .steps { grid-template-columns: 1fr; padding: 0; }
.steps li { display: grid; align-content: start; margin: 0; }
.steps b { font-size: 1.05rem; }
.steps kbd { padding: 0 0.3em; border: 1px solid; background: none; color: inherit; font: inherit; }

/* Got it has the focus, so it stays in view, or long help would open scrolled to its end. */
footer {
  position: sticky;
  bottom: -1.5rem;
  margin-bottom: -1.5rem;
  padding: 0.6rem 0 1.2rem;
  border-top: 1px solid #ffffff1f;
  background: inherit;
}
