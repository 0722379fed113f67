# Everybody Gets a Shift

A youth hockey game for the terminal. You choose who goes on at every whistle, and try to win while
giving each of eleven children a fair share of the ice.
