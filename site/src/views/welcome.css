.welcome { padding-top: 0.6rem; }

.title {
  position: absolute;
  display: flex;
  flex-direction: column;
  align-items: center;
  justify-content: space-between;
  padding-bottom: 2.4cqw;
  border: 0.26cqw solid var(--ink);
  background: #fbf6ea;
  color: var(--ink);
  text-align: center;
}

.bar {
  width: 100%;
  padding: 0 1.2cqw;
  border-bottom: 0.2cqw solid var(--ink);
  background: #c5a9f2;
  font-size: 1.6cqw;
  font-weight: 700;
  line-height: 3cqw;
  text-align: left;
}

h1 { margin: 0; font-size: 5.3cqw; font-style: italic; font-weight: 800; line-height: 1.1; }
p { margin: -1.6cqw 0 0; font-size: 1.75cqw; }

@container (max-width: 36rem) {
  p { display: none; }
}
