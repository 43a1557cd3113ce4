.board { container: board / inline-size; position: relative; align-self: start; user-select: none; -webkit-user-select: none }
.board > :global(svg) { display: block; width: 100% }

/* The buttons cover the picture's squares, and leave out the grass around them. */
.squares {
  position: absolute;
  inset: calc(100% * 20 / var(--picture-height)) calc(100% * 50 / var(--picture-width)) calc(100% * 50 / var(--picture-height));
  display: grid;
  grid-template: repeat(7, 1fr) / repeat(8, 1fr);
}

button {
  min-width: 0;
  min-height: 0;
  padding: 0;
  border-radius: 12%;
  background: none;
  cursor: default;
  touch-action: manipulation;
  -webkit-tap-highlight-color: transparent;
}
.flyable { cursor: pointer }
