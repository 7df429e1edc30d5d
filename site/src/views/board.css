svg {
  display: block;
  width: 100%;
  border-radius: 18px;
  box-shadow: 0 10px 30px #1c203026;
  cursor: pointer;
  touch-action: none;
  user-select: none;
}

/* A finger is captured by what it lands on, so that has to be the board, which never goes away. */
svg > :global(*) { pointer-events: none }

.peg { fill: #7d828c }

.cursor { visibility: hidden; fill: none; stroke: #111; stroke-width: 4; stroke-dasharray: 20 10 }
svg:focus-visible .cursor, svg:focus .cursor.in-use { visibility: visible }
svg:focus:not(:focus-visible) { outline: none }
