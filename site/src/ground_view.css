.ground {
  display: grid;
  grid-template: repeat(var(--rows), minmax(0, 1fr)) / repeat(var(--columns), minmax(0, 1fr));
  aspect-ratio: var(--columns) / var(--rows);
  width: 100%;
  container: ground / size;
  border-radius: var(--radius);
  background-color: var(--grass);
  background-image: radial-gradient(light-dark(#3f6b3522, #ffffff10) 1px, transparent 1.5px);
  background-size: 14px 14px;
  direction: ltr;
  user-select: none;
}

/* Words shrink with the squares, so that a small map is the same picture as a large one. */
.patch {
  position: relative;
  contain: size;
  font-size: min(14px, calc(42cqw / var(--columns)));
  line-height: 1.25;
}

@container ground (width < 30rem) { .patch { font-size: min(14px, calc(58cqw / var(--columns))) } }
