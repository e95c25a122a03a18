# Spotting the Sore Foot

This is a drill that teaches hoof trimmers to find a cow's lame leg. A drawn cow walks by, and you pick a leg or call her sound. The drill notices which sign of lameness you depend on, and shows you less of it.

It's a web page with no server, written in Stet, and it has four screens.

- In the **Drill**, you call one cow at a time, and are told at once what there was to see.
- In **Herd check**, you call 20 cows with no verdicts, and then get a report and a trim list.
- In the **Study pen**, you choose the sore leg yourself, and turn each sign up and down.
- **Your record** shows how far each sign has faded, which you depend on, which legs you mix up, and your last ten herd checks.

## Start it, and drill a cow

You need Stet, and Node 22.15 or later. Run this in the project's folder, and open http://127.0.0.1:8080.

    stet run --watch

1. Press "Send in the first cow". She walks from one barn to the other.
2. Watch for a short step, a foot that's snatched up early, a nodding head or an arched back.
3. Press the button for her sore leg, or "Sound". Left and right are her own, whichever way she walks.
4. Read the verdict. She's replayed with her sore leg marked, above a footfall chart that you can drag through. Then press "Next cow".

You can use keys too. Q and W call her left and right front, A and S her left and right hind, and X calls her sound. N sends in the next cow, P pauses her, and B walks her back to show her other side.

The page chooses its cows at random, so this example chooses one for it, in a simulated browser. Clover is lame on her left hind, and is called right hind with the S key.

```sh
stet eval site/src/helpers/steps.tests 'tab = open_page(); send_in(tab, dice_for(:sore(:left_hind))); wait(2s); tab.press("s"); tab.texts(css("#verdict > *"))'
```

It prints `["Wrong side", "Clover is lame on her left hind."]`, and then all that's on the screen.

## What is proved, and what is only tested

The rules that choose a cow, work out her walk and mark your calls are proved to hold for every input. These are the main ones:

- Each cow is sound or has exactly one sore leg. A lame cow's walk points to that leg, and never to a good one.
- Her coat, size and direction have no bearing on her feet, as long as the browser's random draws are independent.
- The drill tests the signs by turns, so that any 12 tests in a row include every sign. A sign fades only when you pass a test of it.
- Each call gets the verdict that fits it.
- A herd check gives no results before its last call. It's then counted once, and each of its figures counts the right cows.
- A record is erased, a check given up or a report replaced only after you've said yes.

No proof covers these three things, for any rule:

- What's on the screen is only tested: the drawing, the layout, the words and figures, and that each button and key does its job.
- Your saved record is only tested: that cows are chosen from it, that each call reaches it once, and that it's saved and erased only when it should be.
- Reloads, and the use of several tabs, are only tested.

Each group of rules below ends by saying just what's proved of it. The proofs say nothing of code that crashes or never finishes, and those about the page's state rest on Stet's experimental model of a page. Nobody has tested whether the drill helps with real cows.

## The rules

### Cows and their signs

There are four *signs*, each with five strengths: obvious, clear, moderate, slight and faint. A short step, a brief stance and a head nod are *locating signs*, since each shows which leg is sore. An arched back says only that she's lame.

- Each cow is sound or has exactly one sore leg, and a lame one always shows a locating sign, even in the study pen.
- Left and right are the cow's own, and her coat and size never hint at the answer.
- She leaves prints while she walks, as she does on replays and in the study pen. Once she's gone in, in the drill or in a check, the lane has none, and nothing on the page tells what's in her feet until you call her or walk her back.

**Proved.** The code has no way to give her two sore legs, or a limp with no locating sign. Her walk points to her sore leg by at least 14 cm between the pair's steps, 6% of a stride on the ground or a 4 cm nod, and never points to a good leg. A sign that she wasn't given isn't in her walk, and a lower strength is nearer to a sound walk. The side that faces you follows from her direction, and walking her back turns the same cow round. Her looks and direction come from one random draw and nothing else, her answer and signs come from a second draw and your record, and the cow that those give is the one who's sent in. The chart's bars cover just the moments when a foot is on the ground.

**Only tested.** An onlooker, who sees only the drawing, finds each leg in each direction by each locating sign at its faintest. Each limb runs from her body to its own hoof, her near legs are painted in front and lower on the ground, and she's in full view for three strides on a phone. Each answer's button is by its own leg of the cow seen from above, in wide, upright and sideways windows, and the map of mix-ups and the chart are labelled to match. The chart's figures match the drawing. The odds are fair over 100,000 cows. She's drawn with her own looks for every coat, 12 sizes, both directions and all five answers, and in a herd at every strength. Until she's called, only her walk tells her from a sound cow, even if she's a test or is paused. Once she's gone in, the page is as it would be if she were sound, for cows and records that are drawn at random.

### Calls in the drill

- Each of the five answers is equally likely for every cow.
- A correct call's button turns green with a tick. A wrong call's gets a cross, the true answer is labelled, and no answer is green.
- Your record tracks side and front-to-back confusions.

**Proved.** Each call gets the verdict that fits it, and recording it adds one to that call's count and to no other. Each verdict's total is the sum of its counts. The cow who's explained is the one who was called.

**Only tested.** The map of mix-ups has the right counts, and the advice points at a part of her that gives her away.

### Tests, and how a sign fades

A *test* is a lame cow who shows one sign, at your strength for it. None of the drill's first three cows is a test. After that, two lame cows in three are.

- Three tests in a row that are passed on a first look *fade* a sign by one strength, and two failed ones in a row bring it back by one. Three in a row at its faintest *master* it, until the next miss.
- An arched back alone wouldn't show which leg is sore, so its test also has a *faint companion*, which is a faint trace of your least mastered locating sign. That's the plainest of them, and among equals one that you don't lean on (see below), with the shortest run.
- Calling any leg passes a test of the arch, though a wrong leg still counts as a confusion. So that calling every cow lame doesn't fade the arch, a *false alarm*, which is calling a sound cow lame, counts as a miss in its run, though not as one of its last six tests.
- Any 12 tests in a row that you call in one tab include every sign, mastered or not, however you looked and whatever you called. The sign with the fewest tests goes next, and an unmastered one on a run of hits may go early. But a sign that has waited through nine tests of others is *overdue*, and the one that has waited longest then goes first.
- The waits are in your record, so they outlast a reload, and begin at zero after Start over or in a record that was saved without them. Tabs share them, so if you drill in two tabs by turns, a sign's test may come in either.
- A test doesn't count toward its sign if another tab has changed that sign's strength since she was sent in, though the call is still tallied and ends that sign's wait.

**Proved.** A test's signs, the runs and the order of the tests are as above, and the companion is never a sign that you lean on. Nothing else moves a strength. Twelve tests include every sign from any record, as long as each cow after the first is dealt from the record that the last call left.

**Only tested.** No proof says which of several signs on a run goes early. Someone who only guesses masters nothing in 500 cows, for 31 habits of guessing.

### Second looks

You've taken a *second look* at a cow once you've paused her before she's gone in, by button or key, or have walked her back. Visiting another screen isn't one, and nor is thinking, or pressing P, after she's gone in.

- From then until you call her, the lane says that she's practice, in the same words for every cow.
- A second look earns no mastery, since a real cow can't be paused. A test that's passed after one leaves its sign's strength, and its run of hits or misses, as they were, and the explanation says why.
- That pass is still tallied, takes its sign's turn, and joins its last six tests. So it counts toward leaning, and can turn the sign down on mixed cows, as described next.
- A failed test or a false alarm counts however long you looked.
- "On the first pass" counts only correct calls with no second look.

**Proved.** A call that's recorded as following a second look counts as above. A new cow starts on a first look, pausing her or walking her back ends it as above, and neither playing her on nor asking for the next cow undoes that.

**Only tested.** Your record is told of the second look. Nothing else stops her or shows her again on a first look, which every page test checks after each event.

### Mixed cows, and leaning on a sign

A *mixed cow* is a lame cow in the drill who isn't a test. She shows every sign that you haven't mastered.

You *lean on* a sign if, over the last six tests of each, your pass rate with it is at least 50 points above that with some locating sign that has faded no further. Each needs two tests to count. Both signs' tests are marked as the first sign's would be, so when the arch is in question, calling any leg passes the other sign's tests too. If you pass both tests of the arch and name the wrong leg in both tests of the nod, you saw all four cows to be lame, and don't lean on the arch. You would if you'd called the nodding cows sound.

- A mixed cow shows a sign that you lean on two strengths fainter, down to faint. So one that's already faint stays as it is, until you master it.
- She leaves out each sign that you've mastered, whether or not you lean on it, and in that respect walks as a sound cow does. Her explanation and the sign's card on Your record say so. The sign is back, faint, as soon as a miss ends its mastery. Tests, herds and the study pen leave nothing out.
- If you've mastered all three locating signs, she keeps one of them, faint, so that she still shows which leg is sore. They don't take turns: it's the first of the short step, the brief stance and the head nod that you don't lean on. Her explanation and that sign's card say that it's kept.
- Her signs and her explanation go by your record as it was when she was sent in. If another tab has since ended the mastery or the leaning that the explanation names, it says "You had mastered" or "You were leaning on".

**Proved.** Each sign's last six tests are kept, and you lean on a sign just when the rule says so. You never lean on all three locating signs, or on any if you named every leg in those tests. A mixed cow's signs are as above, and so is a sign's return after a miss. The rule that says whether each sign was left out, kept or turned down, and why, matches the signs that she has.

**Only tested.** No proof says which of the signs that you don't lean on is kept. Herds and the study pen still show a mastered sign, and a record from before signs were left out gives the same cows. Her explanation follows the proved rule, whatever another tab has done since.

### The herd check

- **The herd** is 20 numbered cows, with looks and headings as in the drill, and your record has no bearing on it. Each cow, independently, is lame one time in four. Four sore legs in five are hind, and the sides are equally likely. A lame cow has one of the five strengths, at which she shows one of the seven choices of locating signs, and an arched back half the time.
- **You send in each cow and call her** with the drill's keys. She passes once, so P and B do nothing. The first call on a cow stands, and until the twentieth, nothing on the page tells whether a call was right. Visiting another screen holds her, unseen, and keys act only on the screen in view.
- **An unfinished check is saved, and tabs share it.** After a reload, or in another tab, a cow who was sent in has gone in and awaits your call. A call is for the cow that its tab was showing, and is dropped if she has been called already.
- **Giving up** asks first, and records and reveals nothing. A cow in the lane walks on while it asks, since she can't be paused. If another tab has finished that check or begun a new one meanwhile, nothing is given up.
- **The report** follows the twentieth call, and stays until you start another check, even one that you then give up. It gives the lame cows caught (called lame on any leg), how many of those were called on the correct leg, and the false alarms among the sound cows. A figure with nothing to count says so in words. Then come the *trim list* of cows that you called lame, the lame ones that you missed, and any cow's replay, chart and findings. Each row of the trim list has a tick for a correct call, and otherwise a cross, which a screen reader gives as her verdict.
- **"Start another check" asks first,** and says that the report will be lost. Declining keeps it, and N does nothing at a report. If another tab has begun or finished a check meanwhile, a yes changes nothing. With no report to lose, starting a check asks nothing.
- **A finished check's calls join your totals, mix-ups and recent calls** once, in order, as first looks. They test no sign, a false alarm here isn't a miss on the arch, and they don't use up the drill's first three cows.
- **Your record lists your last ten finished checks,** newest first, each dated by its last call, and the lame cows caught at each strength over those ten.

**Proved.** A lame cow has a locating sign, and all of her signs have one strength. A herd's looks and directions come from one random draw and its feet from a second, and from nothing else. Each cow can be sent in once, a call is taken just when it's for the cow who awaits one, and no call changes an earlier one. Until the twentieth call a check gives no results and counts nothing. It's then counted and listed as above, just once. It changes no sign's strength, run, tests or wait, and doesn't use up the drill's first cows. Giving up needs a yes, and removes only that check, never a finished one. Apart from Start over, a report is lost only after a yes to replacing the one that was named. Each figure counts the cows that it should, as does each strength's. The trim list is the cows that were called lame, in order, and every lame cow is on it or among the missed.

**Only tested.** The odds are right over 5,000 herds, and you're given the herd that was dealt, whatever your record. Every screen is the same for a lame cow as for a sound one, apart from her walk, before and after a right or a wrong call. A tab's call is for the cow that it's showing, and only the tab that sent her in draws her, once and with no pause. The report that's named is the one that you were asked about. The trim list's ticks and crosses, the sums over ten checks and each cow's replay are right.

### Your saved record

- Your record is kept in your browser. Start over asks first, and then erases it, with every check, finished or not.
- If it can't be read, you start afresh, and the drill, Herd check and Your record all say so until your next call is saved. The first save sets its text aside under the key "progress.unread".

**Proved.** Start over erases your record only after you've said yes.

**Only tested.** The notice is tried with nine kinds of damage, a full storage and two tabs. Records that earlier builds saved still open.

### The layout

- In any window that's 640 to 960 pixels wide and at least 300 high, such as a sideways phone's, a tablet's or half a laptop's, the lane, the five answers and Pause or Walk her back are in view together, and so are her replay and the verdict. She's at least as large as on a 360-pixel upright phone. The lane is beside the answers, unless the window is upright and at least 840 high, when it's above them. Herd check has the same layout.
- The table of calls on Your record shows every label, and every count up to 9,999, whole in any window that's at least 360 wide, with no sideways scrolling.

**Only tested.** The layout is tried for the drill and for a check, by touch and by mouse, in about 150 windows up to 1,100 high. The fit of every table is tried at 32 widths from 360 to 1,920.

## Limits

- **The cow is a simplification.** Her figures, in site/src/rules/gait.stet, were chosen to be teachable, aren't clinical measurements, and are given for a cow of middling size whatever size she's drawn.
- **Nobody has tested whether a person can see the faintest signs.** On a 360-pixel phone, the smallest cow's faint nod and faint arch are each about 3 pixels. A sound back sags by 4 cm, so a faint arch is a back that's about straight.
- **The arch can be mastered without seeing it,** by someone who reads every faint companion. A false alarm counts against it whatever misled you.
- **Luck can fade a sign for a while.**
- **An old record may count cows that were paused.** One that was saved before the rule on second looks keeps its strengths and its counts.
- **If storage is full,** the page says so and goes on, and saves with the next call that it can. A reload before then loses whatever wasn't saved, so a check's cows can be seen and called again.
- **Saves can be lost.** A browser that's killed can lose its last minute of them, even a finished check. If two tabs save within a few milliseconds, one may lose its change.
- **A tab that's open when the record is damaged goes on with the one that it had,** though its notice says that you're starting afresh. Sending in a herd's cow, giving up or starting another check then ends that notice, with no call.
- **A check's answers are in the browser's storage,** where a developer's tools can read them.
- **Keys go by letter,** and not by their place on the keyboard. So they move on a French layout, and do nothing on one without Latin letters.
- **Large counts may overhang their circles** on the map of mix-ups.
- **Printing, enlarged fonts and other small windows aren't catered for.** A printed trim list has no ticks.
- **The page has been tried only in Chromium,** and Stet's pages are experimental.

## For programmers

    stet test              # runs the tests, some of them in Chromium
    stet test --scripts    # also runs test/colors.py
    stet prove             # proves the claims
    stet release           # writes the site to site/dist

In site/src/, rules/ has plain types and functions with most of the claims, picture/ draws the cow and the lane, and parts/ has the views that screens share. drill.stet, herd_check.stet, study.stet and record.stet are the four screens. learner.stet saves the record, round.stet and checking.stet hold a tab's own part in the drill and in a check, and chance.stet rolls the dice, behind a port so that a test can choose the cows.

A test of one module or screen goes in the .tests file of the same name. A rule that spans screens has a file of its own, such as second_look.tests, and tests of where things are in the window go in layout/. Shared helpers go in helpers/:

- browser.tests opens the page, and reads and writes what it has saved.
- examples.tests has herds and records to start from.
- steps.tests sends in and calls cows, and readings.tests reads what the page says.
- windows.tests says which windows are tried and why, and in_view.tests and geometry.tests ask where things are in them.
- onlooker.tests finds her sore leg from the drawing's figures, which sight.tests reads, and is never told the answer. Tests in Chromium check that she's painted by those figures.

The spec functions, rules/twelve_tests.stet, the `Model` of a check and the onlooker look like the code that they check. Keep them apart from it, so that one slip can't change both.

test/colors.py reads screenshots. It checks that each coat's cow, at one moment of her walk, and each answer's footfall bars stand out, that her far legs are darker, that only her sore foot turns orange, once she's called, and that only a correct call's button is green. No test sees the colors of the chart's head trace, dashes and words, or of the rest of the page.

The page uses Stet's look, icons, tabs, dialog, tooltips, shortcuts and data_table. It leaves out toasts, since a verdict has to stay beside the chart that explains it. The footfall chart is drawn by hand, since it's a timeline with one playhead and Stet has no part for charts here.
