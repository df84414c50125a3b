/* A long run makes a long link, which scrolls so that Done stays in view. */
textarea { width: 100%; max-height: 40dvh; field-sizing: content; word-break: break-all; }
