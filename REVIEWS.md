# Reviews

## 2027-01-09, of cf47001

I drove the release build in Chromium, by mouse, keys and emulated touch. No real phone was used.

- 1,200 drill cows were played against a separate model of README.md's rules, through leaning, mastering every sign and losing mastery. Each cow's sore leg was also read from her drawing. Every cow's findings, the signs that her explanation named and the saved strengths and runs agreed, as did the totals and cards after each hundred.
- A check shared between two tabs with every call made twice, Start over under another tab's cow, a frozen tab, the Back button, a record cut short, and storage that's full or refused.
- Double clicks and taps, held keys, Caps Lock, an Arabic browser, plain HTTP, eleven sideways touch windows, and large counts.

I found no wrong cow, verdict or count. There are two small bugs.

### Bugs

**1. On an upright tablet, a second tap on the twentieth answer can erase the report before it's read.**

- *Input.* Use a 768x1024 touch window, and a check whose only lame cows are 1 to 3, on the left hind. Call the first 19 correctly, and send in cow 20. Tap Sound at (654, 724). Then tap at (684, 724) 0.2 s later, or at the same spot 0.6 s later. Both points are on Sound when the first tap is made.
- *Right answer.* The report stays. README.md keeps it until he starts another check, and guards it against a habit. He only tapped an answer twice.
- *What it did.* The second tap pressed "Start another check", and the page showed "Cow 1 of 20" without asking. The trim list, the missed cows and the replays were gone for good, though the check's figures were on Your record.
- *Reach.* The quick tap 30 pixels away did the same at 820x1180, 834x1194, 800x1280, 912x1368, 744x1133 and 600x960, with one to four cows on the trim list, depending on the window. A quick second tap within 26 pixels did no harm.

**2. On a touch screen, the table of calls on Your record cuts off its labels and its large counts.**

- *Input.* In a 390x844 touch window, call one cow and open Your record. For the counts, use a record with 1,234 sound cows called sound, at 412x915. About 70 herd checks would take that count past 1,000.
- *Right answer.* The rows read "Right front" and "Right hind", and the count reads 1234, as they do in a desktop window.
- *What it did.* The rows read "Right fr…" and "Right h…", in all five touch windows tried, even an 820x1180 tablet with room to spare. The count reads "1…". Counts of 1,000 didn't fit at widths of 360, 390 or 412, and counts of 124 did.

### For the owner to decide

- **Should her prints stay in view once she's gone in?** They lie still for as long as he likes, in the drill and in a check, and a short step can be read from them. At 1280x800, a player who looked only then got 29 of 30 cows right and mastered the short step, all on "first looks". Its record was set so that every test was of the short step. Real prints stay too, but this gives what a pause would, and a pause earns no mastery.
- **Is the notice enough when storage is full?** README.md names this gap. With storage full from cow 18, I finished a check, saw its report and reloaded. The check was back at cow 18, so those cows could be called again with their answers known. The page had said "Your changes couldn't be saved on this device."

README.md's gap about two tabs is real, but one person is unlikely to meet it. Calls made in two tabs at the same instant lost 9 of 20, and calls 50 ms apart lost none.

## 2027-01-09, a second review, of 66b9759

I drove the release build in Chromium, and looked where the first review hadn't. The code hasn't changed since then, so I didn't try its two bugs again. Touch was emulated.

- Long spells of second looks, by a player who read each cow from her drawing and made no wrong call.
- 13 whole checks in a row, with some reloads, against a separate count. Each cow's drawing, each report and replay, the last ten checks, the sums by strength, the table of calls and the map all agreed.
- The chart's bars against the drawn hooves, at all 200 slider positions, for each leg and strength. They agreed.
- A record and an open tab from the build before Herd check, a record damaged twice, storage cleared during a pass, and a browser closed during one. Nothing was lost that shouldn't have been, and the old tab said that it couldn't save.
- A killed browser, keys under the Give up dialog and on a slider, other keyboard layouts, four time zones, printing, high contrast, large fonts, short windows, and turning a phone during a pass.

I found no wrong cow, verdict or count. There are two bugs, and the second is slight.

### Bugs

**1. After a spell of second looks, a sign can go untested for a hundred cows or more. If it's mastered, the drill doesn't show it at all.**

- *Input.* Start with no record, and call every cow correctly. Pass the first test, which is of the short step, on a first look. For the next 100 cows, press P twice during each pass. Then stop pausing.
- *Right answer.* The short step goes on being tested with the others, so that it can fade. README.md treats a paused cow as practice, which shouldn't shut a sign out later. With no pausing, the short step's tests were at most 20 cows apart over 900 cows.
- *What it did.* It gave the short step 24 tests to the others' 8 each. Two tests later it faded to clear, and then **99 cows went by without a test of it**. After 200 paused cows, **280** went by. In both runs he mastered the other three signs and was still being tested on them, while the short step stayed at clear, with "Passed 6 of the last 6 tests". Nothing said why.
- *With a mastered sign.* Use a record with 14 tests of each sign, the nod faint with two hits, and the others moderate with none. Pause and call 40 cows correctly, and then master the nod on a first look. **None of the next 82 cows nodded**, as a test or as a mixed cow. It was 123 cows after 100 paused ones, and 18 after none. The ticket says that a mastered sign is still tested in its turn, and until it is, no miss can bring it back.
- The dice are random, so these figures are from one run each. README.md's proved rule, that the sign with the fewest tests goes next, permits all of this. I count it as a bug since I can't see an owner wanting the wait.

**2. A printed trim list has no ticks.**

- *Input.* Finish a check with some correct and some wrong calls of lame, and print the report to PDF with Chromium's defaults, in light or dark mode.
- *Right answer.* Each row has a tick or a cross, as README.md says, though it doesn't mention printing.
- *What it did.* The three wrong rows had their crosses, and the two correct rows had no mark that could be seen.

### For the owner to decide

- **Is it acceptable that a crash can undo a finished check without a word?** I called cows 13 to 20 over 40 seconds, saw the report, killed the browser 3 seconds later and reopened it. The page said "Cow 13 is waiting", so eight cows could pass again with their answers known. Stet's guide to storage says that a killed browser can undo a minute of saves, and README.md doesn't name this gap. Closing the browser normally lost nothing.
- **Should the keys go by their place on the keyboard?** They go by letter. With Russian, Greek and Hebrew key events, the keys in the places of Q, W and A did nothing. With French ones, the square's top left key called *left hind*, and the key below it called *left front*. The hints on the buttons do give the right letters.
- **Should the side-by-side layout cover more windows?** README.md names its range. Just outside it, at 960x528 and 853x533 (small tablets held sideways), 910x512, 800x280 and 667x280, the answers are below the window while she walks. After a call, her replay is wholly out of view. The same happens at 1366x650 with the browser's font at 24 pixels. On an upright 375x553 phone the answers can be reached, but a call scrolls her replay away.
