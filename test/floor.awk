# Writes an office floor of `side` by `side` cells of 45 m. Each has an access point, seven stations
# and ten short walls. One link in each cell is always busy, and the rest are lightly loaded.
function draw() { state = (state * 16807) % 2147483647; return state / 2147483647 }
function rate_at(meters) {
  return meters < 8 ? 54 : meters < 11 ? 48 : meters < 14 ? 36 : meters < 17 ? 24 \
    : meters < 20 ? 18 : meters < 23 ? 12 : meters < 26 ? 9 : 6
}
function traffic(is_busy,  sizes) {
  sizes = draw() < 0.5 ? "80,600,1500" : "80,300,1000,1500"
  return "sizes " sizes (is_busy ? "" : sprintf(" load %.2f", 0.15 + 0.15 * draw()))
}
BEGIN {
  state = 2027
  width = 45
  for (cell = 0; cell < side * side; cell++) {
    left = cell % side * width
    top = int(cell / side) * width
    for (k = 0; k < 10; k++) {
      x = left + draw() * width
      y = top + draw() * width
      span = 3 + 7 * draw()
      printf "wall %.2f %.2f %.2f %.2f %d\n", x, y, x + k % 2 * span, y + (1 - k % 2) * span, 3 + 6 * draw()
    }
    print "radio ap" cell, left + width / 2, top + width / 2
    for (k = 0; k < 7; k++) {
      name = "s" cell "." k
      x = (draw() - 0.5) * width
      y = (draw() - 0.5) * width
      printf "radio %s %.2f %.2f\n", name, left + width / 2 + x, top + width / 2 + y
      rate = "rate " rate_at(sqrt(x * x + y * y))
      print "link", name, "ap" cell, rate, traffic(k == 0 && cell % 2 == 0)
      print "link", "ap" cell, name, rate, traffic(k == 0 && cell % 2 == 1)
    }
  }
}
