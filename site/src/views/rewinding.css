/* Two quick taps are two Rewinds, and don't zoom the page. */
button { touch-action: manipulation; }

@media (max-width: 44rem), (max-height: 30rem) and (min-width: 36rem) {
  .rewinding { width: 100%; }
  button { min-height: 2.75rem; }
}
