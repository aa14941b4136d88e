# Writes a scenario with `side` by `side` rooms, each of which has an access point and four stations.
function draw() { state = (state * 16807) % 2147483647; return state / 2147483647 }
BEGIN {
  state = 12345
  width = 40
  for (i = 1; i < side; i++) {
    print "wall", i * width, 0, i * width, side * width, 6
    print "wall", 0, i * width, side * width, i * width, 6
  }
  for (room = 0; room < side * side; room++) {
    x = room % side * width
    y = int(room / side) * width
    print "radio ap" room, x + width / 2, y + width / 2
    for (k = 0; k < 4; k++) {
      name = "s" room "." k
      print "radio", name, x + draw() * width, y + draw() * width
      ends = k == 0 ? "ap" room " " name : name " ap" room
      print "link", ends, "rate 12 sizes 80,600,1500,1500", load == "" ? "" : "load " load
    }
  }
}
