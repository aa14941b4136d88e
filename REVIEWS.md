# Reviews

## 2027-01-07, at 0be8b19
One bug was found, and it's in speed. No wrong answer or panic was found.

### Bug: `recommend` takes minutes on a mesh that simulates in a twentieth of a second
The input is 200 radios in one hall, each with a light link to every other, which makes 39,800 links:

    awk -v n=200 'BEGIN { for (i = 0; i < n; i++) print "radio s" i, i % 20 * 3, int(i / 20) * 6
      for (i = 0; i < n; i++) for (j = 0; j < n; j++) if (i != j) print "link s" i, "s" j, "rate 6 load 0.001" }' > mesh.txt

It should take seconds. SPEC.md says that hundreds of radios run quickly, README.md gives no limit on links, and 146 plans cost 7 s or so even if each is a whole `simulate`. On four cores it took:

| Command | Plans tried | Time |
|-|-|-|
| `simulate mesh.txt` | | 0.05 s |
| `recommend mesh.txt` | 146 | 141 s, and 145 s in another run |
| `recommend mesh.txt --per-radio` | 146 | 67 s |
| `recommend mesh.txt --rounds 0 --time 1ms` | 1 | 66 s |

So a shorter search or run doesn't get it under a minute. With `n=100`, `recommend` takes 8 s.

### For the owner to decide
README.md or NOTES.md allows each of these, but they could hurt a user.

1. **The clean rule can starve a link that works today, with no warning.** Here the scenario's own thresholds give 2.172 and 3.384 Mbit/s, and score 2757766:

       radio a -43 13 threshold always
       radio b -20 15
       radio c 17 -6 threshold always
       radio d -3 3
       link a b rate 12
       link c d rate 6

   `recommend` moves c>d to `never`, which scores 1347079. That link then gets 0.192 Mbit/s and loses 86.7% of its data, while the report counts it among the "Links that lose no data". It's clean only until a>b reserves. Other seeds and `--time 20s` agree. The scenario's own thresholds are never tried or shown, and this isn't one of the rule's two limits in README.md. In 296 of 14,403 random networks of two to four busy links, `always` everywhere scored over 10% more than the advice. Should a link stay clean once the advice makes it lose data, and should the report compare the advice with today's settings?
2. **A link that sent nothing is clean.** Put ann and bob 30 m either side of ap, with `link ann ap rate 12 load 0.002 threshold always` and `link bob ap rate 12 threshold always`. `recommend --scenario` sets both to `never`, since ann sends nothing in 2 s. Over 200 s she then loses 91% of her data frames, up from 22%, and `recommend --time 200s` says `always` for both.
3. **`--scenario` doesn't say when the advice may be luck.** On the mesh above with `n=50`, the report says that the lead didn't hold. `--scenario` changes eight lines and prints nothing on standard error.
4. **Sizes below `lowest` use up the picks.** Give ann and bob `lowest 256` and sizes 10,20,…,150,300,400,500,1500. Each has five distinct thresholds, so there are 25 plans, but `--per-radio` tries 16 and never tries 400. README.md says that 64 or fewer are all tried, and only NOTES.md has the exception.
5. **`pairs` misses harm that takes two senders.** Put a at 0 0, b at 20 0, and c and d at 56 28 and 56 -28, each with a receiver 4 m further east and a link to it at rate 6. `link a b rate 12` loses 77% of its data, but `pairs` lists no hidden pair, and calls a>b needlessly silenced with both.
6. **An empty scenario is accepted.** `recommend site.txt --scenario > site.txt` lets the shell empty the file, and then exits with 0 and no message.

### What was tried
- 14,699 random scenarios of 2 to 70 radios, with walls, extreme settings, `fixed`, `lowest` and mixed line ends, against a checker written apart from the program. It worked out the pairs afresh, and checked three million traced frames for survival, reservations, listening and replies. It checked each report against `--trials`, and simulated each printed scenario, by link and by radio. All agreed.
- Odd text: Unicode spaces and names, names such as `threshold` and `lowest`, byte order marks, UTF-16, odd numbers, a file given twice, one cut short, an empty one, and the printed scenario fed back in.
- Edges: `--time` from 1 us to 100,000 days (on a light load), the largest seed, `--rounds` 0 and 100,000, a folder for a file, and a full disk.
- Size: offices of up to 8,192 radios (`recommend` up to 2,048), mostly fixed offices, 500 radios in one hall, 300 on one spot, 2,000 sensors on one access point, and links with 200,000 sizes.
- README.md's account of what's proved, against the claims. Nothing in it was false. It now says that the best plan tried may be worse than the scenario's own, and it's in plainer words.
