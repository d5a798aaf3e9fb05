import ../../share/grid { Side }

// A tiny board with one line filled in.
pub view LineIcon(side: Side, line: Int) {
  <svg class="line-icon" viewBox="0 0 {side * 10} {side * 10}" aria-hidden="true">
    for position in grid.positions(side) {
      <rect
        x={position % side * 10 + 1}
        y={position / side * 10 + 1}
        width="8"
        height="8"
        rx="2.5"
        class.on={grid.crosses(side, line, position)}
      />
    }
  </svg>
}
