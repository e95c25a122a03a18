# Reviews

## 2027-01-09, of cf47001

I drove the release build in Chromium, by mouse, keys and emulated touch. No real phone was used.

- 1,200 drill cows were played against a separate model of README.md's rules, through leaning, mastering every sign and losing mastery. Each cow's sore leg was also read from her drawing. Every cow's findings, the signs that her explanation named and the saved strengths and runs agreed, as did the totals and cards after each hundred.
- A check shared between two tabs with every call made twice, Start over under another tab's cow, a frozen tab, the Back button, a record cut short, and storage that's full or refused.
- Double clicks and taps, held keys, Caps Lock, an Arabic browser, plain HTTP, eleven sideways touch windows, and large counts.

I found no wrong cow, verdict or count. There are two small bugs.

### Bugs

**1. On an upright tablet, a second tap on the twentieth answer can erase the report before it's read.**

- *Input.* Use a 768x1024 touch window, and a check whose only lame cows are 1 to 3, on the left hind. Call the first 19 correctly, and send in cow 20. Tap Sound at (654, 724). Then tap at (684, 724) 0.2 s later, or at the same spot 0.6 s later. Both points are on Sound when the first tap is made.
- *Right answer.* The report stays. README.md keeps it until he starts another check, and guards it against a habit. He only tapped an answer twice.
- *What it did.* The second tap pressed "Start another check", and the page showed "Cow 1 of 20" without asking. The trim list, the missed cows and the replays were gone for good, though the check's figures were on Your record.
- *Reach.* The quick tap 30 pixels away did the same at 820x1180, 834x1194, 800x1280, 912x1368, 744x1133 and 600x960, with one to four cows on the trim list, depending on the window. A quick second tap within 26 pixels did no harm.

**2. On a touch screen, the table of calls on Your record cuts off its labels and its large counts.**

- *Input.* In a 390x844 touch window, call one cow and open Your record. For the counts, use a record with 1,234 sound cows called sound, at 412x915. About 70 herd checks would take that count past 1,000.
- *Right answer.* The rows read "Right front" and "Right hind", and the count reads 1234, as they do in a desktop window.
- *What it did.* The rows read "Right fr…" and "Right h…", in all five touch windows tried, even an 820x1180 tablet with room to spare. The count reads "1…". Counts of 1,000 didn't fit at widths of 360, 390 or 412, and counts of 124 did.

### For the owner to decide

- **Should her prints stay in view once she's gone in?** They lie still for as long as he likes, in the drill and in a check, and a short step can be read from them. At 1280x800, a player who looked only then got 29 of 30 cows right and mastered the short step, all on "first looks". Its record was set so that every test was of the short step. Real prints stay too, but this gives what a pause would, and a pause earns no mastery.
- **Is the notice enough when storage is full?** README.md names this gap. With storage full from cow 18, I finished a check, saw its report and reloaded. The check was back at cow 18, so those cows could be called again with their answers known. The page had said "Your changes couldn't be saved on this device."

README.md's gap about two tabs is real, but one person is unlikely to meet it. Calls made in two tabs at the same instant lost 9 of 20, and calls 50 ms apart lost none.
