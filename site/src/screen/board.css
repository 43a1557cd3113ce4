.board { container-type: inline-size; position: relative; align-self: start; user-select: none; -webkit-user-select: none }
.board > :global(svg) { display: block; width: 100% }

/* These are the picture's own proportions. It's 900 by 770, and each square is 100. */
.squares {
  position: absolute;
  inset: calc(100% * 20 / 770) calc(100% * 50 / 900) calc(100% * 50 / 770);
  display: grid;
  grid-template: repeat(7, 1fr) / repeat(8, 1fr);
}

button {
  min-width: 0;
  min-height: 0;
  padding: 0;
  border-radius: 12%;
  background: none;
  cursor: default;
  touch-action: manipulation;
  -webkit-tap-highlight-color: transparent;
}
.flyable { cursor: pointer }
