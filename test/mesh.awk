# Writes `n` radios in rows of 20, `gap` meters apart. Each has a link with `options` to every other.
BEGIN {
  for (i = 0; i < n; i++) print "radio s" i, i % 20 * gap, int(i / 20) * 2 * gap
  for (i = 0; i < n; i++) for (j = 0; j < n; j++) if (i != j) print "link s" i, "s" j, options
}
