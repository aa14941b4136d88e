# Reviews

## 2027-01-07, at 0be8b19
One bug was found, and it's in speed. No wrong answer or panic was found.

### Bug: `recommend` takes minutes on a mesh that simulates in a twentieth of a second
The input is 200 radios in one hall, each with a light link to every other, which makes 39,800 links:

    awk -v n=200 'BEGIN { for (i = 0; i < n; i++) print "radio s" i, i % 20 * 3, int(i / 20) * 6
      for (i = 0; i < n; i++) for (j = 0; j < n; j++) if (i != j) print "link s" i, "s" j, "rate 6 load 0.001" }' > mesh.txt

It should take seconds. SPEC.md says that hundreds of radios run quickly, README.md gives no limit on links, and 146 plans cost 7 s or so even if each is a whole `simulate`. On four cores it took:

| Command | Plans tried | Time |
|-|-|-|
| `simulate mesh.txt` | | 0.05 s |
| `recommend mesh.txt` | 146 | 141 s, and 145 s in another run |
| `recommend mesh.txt --per-radio` | 146 | 67 s |
| `recommend mesh.txt --rounds 0 --time 1ms` | 1 | 66 s |

So a shorter search or run doesn't get it under a minute. With `n=100`, `recommend` takes 8 s.

### For the owner to decide
README.md or NOTES.md allows each of these, but they could hurt a user.

1. **The clean rule can starve a link that works today, with no warning.** Here the scenario's own thresholds give 2.172 and 3.384 Mbit/s, and score 2757766:

       radio a -43 13 threshold always
       radio b -20 15
       radio c 17 -6 threshold always
       radio d -3 3
       link a b rate 12
       link c d rate 6

   `recommend` moves c>d to `never`, which scores 1347079. That link then gets 0.192 Mbit/s and loses 86.7% of its data, while the report counts it among the "Links that lose no data". It's clean only until a>b reserves. Other seeds and `--time 20s` agree. The scenario's own thresholds are never tried or shown, and this isn't one of the rule's two limits in README.md. In 296 of 14,403 random networks of two to four busy links, `always` everywhere scored over 10% more than the advice. Should a link stay clean once the advice makes it lose data, and should the report compare the advice with today's settings?
2. **A link that sent nothing is clean.** Put ann and bob 30 m either side of ap, with `link ann ap rate 12 load 0.002 threshold always` and `link bob ap rate 12 threshold always`. `recommend --scenario` sets both to `never`, since ann sends nothing in 2 s. Over 200 s she then loses 91% of her data frames, up from 22%, and `recommend --time 200s` says `always` for both.
3. **`--scenario` doesn't say when the advice may be luck.** On the mesh above with `n=50`, the report says that the lead didn't hold. `--scenario` changes eight lines and prints nothing on standard error.
4. **Sizes below `lowest` use up the picks.** Give ann and bob `lowest 256` and sizes 10,20,…,150,300,400,500,1500. Each has five distinct thresholds, so there are 25 plans, but `--per-radio` tries 16 and never tries 400. README.md says that 64 or fewer are all tried, and only NOTES.md has the exception.
5. **`pairs` misses harm that takes two senders.** Put a at 0 0, b at 20 0, and c and d at 56 28 and 56 -28, each with a receiver 4 m further east and a link to it at rate 6. `link a b rate 12` loses 77% of its data, but `pairs` lists no hidden pair, and calls a>b needlessly silenced with both.
6. **An empty scenario is accepted.** `recommend site.txt --scenario > site.txt` lets the shell empty the file, and then exits with 0 and no message.

### What was tried
- 14,699 random scenarios of 2 to 70 radios, with walls, extreme settings, `fixed`, `lowest` and mixed line ends, against a checker written apart from the program. It worked out the pairs afresh, and checked three million traced frames for survival, reservations, listening and replies. It checked each report against `--trials`, and simulated each printed scenario, by link and by radio. All agreed.
- Odd text: Unicode spaces and names, names such as `threshold` and `lowest`, byte order marks, UTF-16, odd numbers, a file given twice, one cut short, an empty one, and the printed scenario fed back in.
- Edges: `--time` from 1 us to 100,000 days (on a light load), the largest seed, `--rounds` 0 and 100,000, a folder for a file, and a full disk.
- Size: offices of up to 8,192 radios (`recommend` up to 2,048), mostly fixed offices, 500 radios in one hall, 300 on one spot, 2,000 sensors on one access point, and links with 200,000 sizes.
- README.md's account of what's proved, against the claims. Nothing in it was false. It now says that the best plan tried may be worse than the scenario's own, and it's in plainer words.

## 2027-01-07, second review, at b428047
This one looked where the first didn't. It found one small bug, in the advice, and no panic or wrong count. The code hasn't changed since the first review, so that one's bug and questions still stand.

### Bug: a group of links loses its best thresholds to luck in buildings 100 km away
The input is Ann and Bob from examples/hidden.txt, far from two buildings that are 80 m apart. From the project's top:

    { printf 'radio ap 0 100000\nradio ann -30 100000\nradio bob 30 100000\n'
      printf 'link %s ap rate 12 sizes 60,1500\n' ann bob
      awk -v side=3 -f test/campus.awk
      awk -v side=3 -f test/campus.awk | awk '/^wall/ { $2 += 200; $4 += 200 }
        /^radio/ { $2 = "e" $2; $3 += 200 } /^link/ { $2 = "e" $2; $3 = "e" $3 } 1'
    } > two.txt
    tmp/main recommend two.txt --seed 16

Both should be told `60`. README.md says that "groups of links that don't affect one another each keep their own best thresholds", and `60` for both is their best. It was in 65 of the 149 plans that were tried, and it's the advice for `head -5 two.txt` with the same seed.

The program tells both `always`, with no warning, and they get 3.401 and 3.502 Mbit/s. Changing just those two lines of the `--scenario` output to `60` gives 4.077 and 3.400, and leaves every other link's row exactly as it was. Over 200 s, the advice costs the pair 7% (6.966 against 7.492 Mbit/s).

It's rare: one of the seeds from 1 to 40 does it. With random groups of two or three links, far from seven such sites, 9 of 553 runs passed over better thresholds that they had tried, and lost up to 2.5% of the group's score.

### For the owner to decide
README.md or NOTES.md allows the first three, but they could hurt a user.

1. **The advice can cut a link off altogether.** Here a>b delivers 2,191 packets in 200 s (0.131 Mbit/s):

       radio a 35 1
       radio b 29 31
       radio c -17 13
       radio d -60 11
       link a b rate 6
       link c d rate 6

   `recommend` tells it `always`, on 18 of 20 seeds and with `--time 200s`. It then delivers no packet at all in 200 s, while c>d rises from 1.766 to 4.847. That plan does score best, since the score credits a dead link with 0.1 Mbit/s. The report shows `0.000` with no remark, and `--scenario` shows nothing. Unlike the first review's case, the link isn't clean, and it's its own new threshold that stops it. Should such a plan be ruled out, or come with a warning?
2. **A number in the advice may be 28 bytes too low to type into a radio.** Here a threshold is compared with the payload, but 802.11 compares it with the whole frame, which in this program has 28 bytes more. The advice is exactly the longest size that should go unreserved, so such a radio would reserve for that size too. In examples/hidden.txt, `60` would act as `--threshold 32` does, which is the same as `always`: 6.918 Mbit/s for Ann and Bob in place of 7.509. No real radio was tried. Should the advice leave room for the header, or README.md say to add it?
3. **Two natural ways to draw a floor plan change the answer without a word.**
   - A wall that's listed twice, as when two rooms each list their four walls, counts twice, though a repeated radio, link or setting is refused. With a at 0 0 and b at 12 0, `link a b` gets 17.298 Mbit/s through `wall 6 -5 6 5 10`. Add `wall 6 5 6 -5 10`, and it's out of range.
   - A radio that's mounted on a wall is on both sides of it. With `wall 0 -5 0 5 40`, an access point at 0 0 serves stations at 12 0 and -12 0 equally. At 0.001 0, one of them is out of range.
4. **README.md leaves out part of the score.** It names only a charge of 2% for reserving for all packets, but a link that reserves for some pays its share of that. By README.md's words its own example would score about 6,090,000, and not 6,059,513. The program looks right, and the sentence incomplete.

### What was tried
- The counts and the backoff counters, which the first review didn't check. A separately written checker worked out every column of `simulate` from `--trace`, for 5,715 random scenarios that stop at random moments. It recounted two million backoffs slot by slot, and checked the retries and the turns of a radio's links. In 65 of those scenarios, with 1,024 to 1,500 radios, it also checked who decoded a sample of the frames. All agreed.
- Known answers: a lone link gets 29.301 Mbit/s where 802.11a's timing gives 29.304, and light loads are delivered as offered. In 8,415 small networks the score agreed, within 0.5%, with one worked out from the report's throughputs and the shared charge above.
- One site inside a larger scenario, with up to 12 buildings and `--rounds` 0, 1 and 4.
- Files: a link, a slow pipe, a name that isn't UTF-8, a closed input or output, and a report fed back in. Options: times under 1 us and up to 30,000 years, and negative seeds.
- Speed: `recommend` took 8 s or less on 64 busy links that get polished, 500 busy senders to one access point, a corridor of 1,000 radios and 30,000 walls, and the office of 512 radios with extreme settings. `pairs` took 2 s with 300,000 walls. Long runs of thousands of radios are slower: `recommend --time 1h` took 96 s on 2,000 sensors.
