# Spotting the Sore Foot

A drill that teaches hoof trimmers to find a cow's lame leg, and weakens whichever sign they depend on. It's a web page with no server, written in Stet. Stet's pages are experimental, and this one has been tried only in Chromium.

- **Drill.** A cow walks from one barn to the other. Pick a leg or call her sound, or walk her back to see her other side. She's then replayed with her sore leg marked, above a footfall chart that you can drag through. The keys are Q, W, A and S for the legs, X for sound, N for the next cow, B to walk her back and P to pause. A correct call's button turns green with a tick. A wrong call's gets a cross, the true answer is labelled, and no answer is green.
- **Herd check.** Call 20 cows with no verdicts, of whom about one in four is lame, and get a report and a trim list.
- **Study pen.** Choose the sore leg yourself, and turn each sign up and down.
- **Your record.** See how far each sign has faded, which you lean on, which legs you mix up, and your last ten herd checks. Its table of calls shows every label, and every count up to 9,999, whole in any window that's at least 360 wide, with no sideways scrolling. It's kept in your browser. If it can't be read, you start afresh, and the drill, Herd check and Your record all say so until your next call is saved. The first save sets its text aside under the key "progress.unread".

In any window that's 640 to 960 pixels wide and at least 300 high, such as a sideways phone's, a tablet's or half a laptop's, the lane, the five answers and Pause or Walk her back are in view together, and so are her replay and the verdict. She's at least as large as on a 360-pixel upright phone. The lane is beside the answers, unless the window is upright and at least 840 high, when it's above them. Herd check has the same layout.

To run it, with Node 22.15 or later:

    stet run --watch    # serves it at http://127.0.0.1:8080
    stet test           # runs the tests, some of them in Chromium
    test/colors.py      # checks the colors of the cow, the chart and the answers, as `stet test --scripts` also does
    stet prove          # proves the claims
    stet release        # writes the site to site/dist

The cow is a simplification. Her figures were chosen to be teachable, aren't clinical measurements, and are given for a cow of middling size whatever size she's drawn.

## The owner's decisions, and their limits

- **The arch keeps its own test,** with its faint companion, and a false alarm is a miss on it. So someone who reads every faint locating sign can master the arch without seeing it, and a false alarm counts against the arch whatever misled him.
- **Three hits fade a sign, and two misses bring it back.** Luck can fade a sign for a while, and nobody has tested whether the drill helps with real cows.
- **The faintest figures stay as they are** in rules/gait.stet. Nobody has tested whether a person can see them. On a 360-pixel phone, the smallest cow's faint nod and faint arch are each about 3 pixels. A sound back sags by 4 cm, so a faint arch is a back that's about straight.
- **A second look earns no mastery,** since a real cow can't be paused. A record that was saved before this rule keeps its strengths and its counts, so those may include cows that were paused.
- **A pass after a second look still counts toward leaning.** So it can turn a sign down on mixed cows, though that sign's strength doesn't move.
- **With all three locating signs mastered, a mixed cow keeps one, chosen as described below.** They needn't take turns, so it's the short step unless you lean on that.
- **The notice of full storage is enough.** The page goes on, and a reload loses whatever couldn't be saved.
- **A browser that's killed can lose its last minute of saves,** even a finished check.
- **Keys go by letter,** and not by their place on the keyboard. So they move on a French layout, and do nothing on one without Latin letters.
- **Printing, enlarged fonts and other small windows aren't catered for.** A printed trim list has no ticks.
- **Large counts may overhang their circles** on the map of mix-ups.

## How the drill adapts

There are four signs, each with five strengths from obvious to faint. A short step, a brief stance and a head nod each locate the sore leg. An arched back says only that she's lame.

- Each of the five answers is equally likely for every cow. None of the drill's first three cows is a test. After that, two lame cows in three test a single sign. A lame cow who isn't a test is a *mixed cow*, and shows every sign that you haven't mastered.
- Any 12 tests in a row that you call in one tab include every sign, mastered or not, however you looked and whatever you called. The sign with the fewest tests goes next, and one on a run of hits may go early. But a sign that has waited through nine tests of others is *overdue*, and the one that has waited longest then goes first. The waits are in your record, so they outlast a reload, and begin at zero after Start over or in a record that was saved without them. Tabs share them, so if you drill in two tabs by turns, a sign's test may come in either.
- Three tests in a row that are passed on a first look fade a sign by one strength, and two failed ones in a row bring it back by one. Three in a row at its faintest master it, until the next miss.
- A mixed cow leaves out each sign that you've mastered when she's sent in, whether or not you lean on it, and in that respect walks as a sound cow does. Her explanation and the sign's card on Your record say so. The sign is still tested in its turn, and is back on mixed cows, faint, as soon as a miss ends its mastery. Tests, herds and the study pen leave nothing out.
- If you've mastered all three locating signs, a mixed cow keeps one of them, faint, so that she still shows which leg is sore. It's the first of the short step, the brief stance and the head nod that you don't lean on. Her explanation and that sign's card say that it's kept.
- A mixed cow's explanation goes by your record as it was when she was sent in. If another tab has since ended the mastery or the leaning that it names, it says "You had mastered" or "You were leaning on".
- She leaves prints while she walks, as she does on replays and in the study pen. Once she's gone in, here or in a check, the lane has none, and nothing on the page tells what's in her feet until you call her or walk her back.
- You've taken a *second look* at a cow once you've paused her before she's gone in, by button or key, or have walked her back. Visiting another screen isn't one, and nor is thinking, or pressing P, after she's gone in. From then until you call her, the lane says that she's practice, in the same words for every cow.
- A test that's passed after a second look leaves its sign's strength, and its run of hits or misses, as they were, and the explanation says why. It's still tallied, takes that sign's turn, and joins its last six tests, so it counts toward leaning. A failed test or a false alarm counts however long you looked. "On the first pass" counts only correct calls with no second look.
- A test doesn't count toward its sign if another tab has changed that sign's strength since she was sent in, though the call is still tallied and ends that sign's wait.
- You *lean on* a sign if, over the last six tests of each, your pass rate with it is at least 50 points above that with some locating sign that has faded no further. Each needs two tests to count. Both signs' tests are marked as the first sign's would be. So when the arch is in question, calling any leg passes the other sign's tests too: if you pass both tests of the arch and name the wrong leg in both tests of the nod, you saw all four cows to be lame, and don't lean on the arch. You would if you'd called the nodding cows sound.
- A sign that you lean on is drawn two strengths fainter, down to faint, on mixed cows. So one that's already faint stays as it is, until you master it.
- The brief asks both that signs be tested one at a time and that a lame cow always show which leg is sore. An arched back alone would break the second rule, so its test also has a faint trace of your least mastered locating sign. That's the plainest of them, and among equals one that you don't lean on, with the shortest run. Calling any leg passes it, though a wrong leg still counts as a confusion. So that calling every cow lame doesn't fade the arch, calling a sound cow lame counts as a miss in its run, though not as one of its last six tests.

## How a herd check works

- **The herd** is 20 numbered cows, with looks and headings as in the drill, and your record has no bearing on it. Each cow, independently, is lame one time in four. Four sore legs in five are hind, and the sides are equally likely. A lame cow has one of the five strengths, at which she shows one of the seven choices of locating signs, and an arched back half the time.
- **You send in each cow and call her** with the drill's keys. She passes once, so P and B do nothing. You get no verdict, and the first call on a cow stands. Visiting another screen holds her, unseen, and keys act only on the screen in view.
- **An unfinished check is saved, and tabs share it.** After a reload, or in another tab, a cow who was sent in has gone in and awaits your call. A call is for the cow that its tab was showing, and is dropped if she has been called already.
- **Giving up** asks first, and records and reveals nothing. A cow in the lane walks on while it asks, since she can't be paused. If another tab has finished that check or begun a new one meanwhile, nothing is given up.
- **The report** follows the twentieth call, and stays until you start another check, even one that you then give up. It gives the lame cows caught (called lame on any leg), how many of those were called on the correct leg, and the false alarms among the sound cows. A figure with nothing to count says so in words. Then come the cows that you called lame, the lame ones that you missed, and any cow's replay, chart and findings. Each row of the trim list has a tick for a correct call, and otherwise a cross, which a screen reader gives as her verdict.
- **"Start another check" asks first,** and says that the report will be lost. Declining leaves it as it was, and N does nothing there. If another tab has begun or finished a check meanwhile, a yes changes nothing. With no report to lose, starting a check asks nothing.
- **A finished check's calls join your totals, mix-ups and recent calls** once, in order, as first looks. They test no sign, a false alarm here isn't a miss on the arch, and they don't use up the drill's first three cows.
- **Your record lists your last ten finished checks,** newest first, each dated by its last call, and the lame cows caught at each strength over those ten. Start over erases every check, finished or not.

## The rules, and how they're checked

The proofs cover the rules that choose a cow, work out her walk and mark your calls. Three things are **only tested, for every rule below:**

- **What's on the screen:** the drawing, the words and the figures that are shown, and that each button and key does its job.
- **Your saved record:** that cows are chosen from it, that each call reaches it once, and that it's saved and erased only when it should be.
- **Reloads and tabs.** If two tabs save within a few milliseconds, one may lose its change. If storage is full, a check goes on in that tab and is saved with the next call that can be. A reload before then takes it back to its last save, so cows can be seen and called again.

The claims are in site/src/rules/, with a few in chance.stet, round.stet and app.stet. They say nothing of code that crashes or never finishes, and those about the page's state rest on Stet's experimental model of a page. The two about coat and size assume that the browser's random draws are independent.

| Rule | Proved | Only tested |
|-|-|-|
| Each cow is sound or has exactly one sore leg. | The code has no way to give her two. | |
| A lame cow always shows a sign that identifies her sore leg. | Her walk points to that leg, by at least 14 cm between the pair's steps, 6% of a stride on the ground or a 4 cm nod, and never points to a good leg. A sign that she wasn't given isn't in her walk. The study pen keeps her last locating sign. | That the *onlooker*, described below, finds each leg in the drawing, in each direction, by each locating sign at its faintest. That each limb runs from her body to its own hoof. That she's in full view for three strides on a phone. |
| Left and right are the cow's own. | The side that faces you follows from her direction, which has no bearing on her feet. Walking her back turns the same cow round. | That her near legs are painted in front and lower on the ground. That each answer's button is by its own leg of the cow seen from above, in wide, upright and sideways windows, and that the map of mix-ups and the chart are labelled to match. |
| Coat and size never hint at the answer. | Her looks and direction come from one random draw and nothing else. Her answer and signs come from a second draw and your record. The cow that those draws give is the one who's sent in. | That the odds are fair, over 100,000 cows. That she's drawn with her own looks, for every coat, 12 sizes, both directions and all five answers. That until she's called, only her walk tells her from a sound cow, even if she's a test or is paused. |
| Signs are tested one at a time. | A test shows its sign at your strength, and no other. The arch's test also has one faint locating sign, which is your least mastered and never one that you lean on. If no sign is overdue, the one with the fewest tests goes next, except that an unmastered one on a run of hits may go instead. | Which sign on a run goes. |
| Any 12 tests in a row include every sign. | It's so from any record, for any dice, calls and looks, as long as each cow after the first is dealt from the record that the last call left. A check changes no sign's wait. | |
| Mastered signs get subtler. | A sign's strength moves by the runs above, and only on a test of that sign or, to bring the arch back, on a false alarm. A lower strength is nearer to a sound walk. | That someone who only guesses masters nothing in 500 cows, for 31 habits of guessing, though luck can fade a sign for a while. |
| No sign is faded or mastered after a second look. | A call that's recorded as following a second look makes no sign fainter or mastered, lengthens no run of hits, and adds nothing to "On the first pass". Such a pass leaves the run as it was, and a miss counts as any other does. A new cow starts on a first look. Pausing her or walking her back ends it as described above, and neither playing her on nor asking for the next cow undoes that. | That your record is told of the second look. That nothing else stops her or shows her again on a first look, which every page test checks after each event. |
| Once she's gone in, nothing tells what's in her feet. | | That the page is then as it would be if she were sound, for cows and records that are drawn at random, in the drill and in a check. |
| A sign that you depend on is weakened. | Each sign's last six tests are kept, and you lean on a sign just when the rule above says so. On a mixed cow, a sign that you haven't mastered is two strengths fainter, down to faint, if you lean on it, and otherwise at your strength. You never lean on all three locating signs, or on any if you named every leg in those tests. | |
| A mastered sign is left out of mixed cows. | She has every sign that you haven't mastered and none that you have. The exception is that once all three locating signs are mastered, she keeps just one of them, faint, which you don't lean on. A mastered sign takes its turn at tests. Failing that test, or for the arch a false alarm in the drill, ends its mastery and puts it back on mixed cows, faint. | Which of the signs that you don't lean on is kept. That herds and the study pen still show a mastered sign. That a record from before this rule gives the same cows. |
| What's said of a mixed cow is true of her. | The rule that says whether each sign was left out, kept or turned down, and why, matches the signs that she has. It goes by your record as it was when she was sent in. | That her explanation follows that rule, whatever another tab has done since. |
| Side and front-to-back confusions are tracked. | Each call gets the verdict that fits it, and recording it adds one to that call's count and to no other. Each verdict's total is the sum of its counts. Start over erases your record only after you've said yes. | The counts on the map of mix-ups. |
| The chart explains the answer. | A foot's bars cover just the moments when it's on the ground. The cow who's explained is the one who was called. | That the chart's figures match the drawing, and that the advice points at a part of her that gives her away. |
| In a herd too, a lame cow shows which leg is sore, and coat and size never hint. | A lame cow has a locating sign, so her walk points to that leg as above. All of her signs have one strength. A herd's looks and directions come from one random draw, and its feet from a second, and from nothing else. | The odds, over 5,000 herds. That you're given that herd, whatever your record. |
| Until the twentieth call, nothing on the page tells whether a call was right. | Until then a check gives no results, and changes no total, mix-up, recent call or listed check. Giving up removes only that check, never a finished one, and only after you've said yes. | That every screen is the same for a lame cow as for a sound one, apart from her walk, before and after a right or a wrong call. The answers are in the browser's storage, where a developer's tools can read them. |
| No cow passes twice, and the first call on her stands. | A check lets each cow be sent in once. It takes a call just when that's for the cow who awaits one, and no call changes an earlier one. | That a tab's call is for the cow that it's showing, and that only the tab that sent her in draws her, once and with no pause. |
| A check changes no sign, and a finished one is counted exactly once. | A check leaves every sign's strength, run and tests alone, and doesn't use up the drill's first cows. The twentieth call adds all twenty to your totals, to "On the first pass" if correct, and to the recent calls in order, and lists the check after the nine before it. No later call on that check changes anything. | |
| A report is lost only when you've said yes to losing it. | Starting a check, sending in a cow, calling one and giving up all leave a report alone. One is replaced only after a yes, and only if it's the one that was named. Start over also needs a yes. | That the report that's named is the one that you were asked about. |
| The report's figures and lists are true. | Each figure counts the cows that it should, as does each strength's. The trim list is the cows that were called lame, in order, and every lame cow is on it or among the missed. | The trim list's ticks and crosses, the sums over ten checks, and each cow's replay. |

The layout from 640 to 960 wide is only tested, for the drill and for a check, by touch and by mouse, in about 150 windows up to 1,100 high. So is the fit of every table, at 32 widths from 360 to 1,920, and so is the notice of an unreadable record, for nine kinds of damage, a full storage and two tabs.

The *onlooker* is a test helper that's never told the answer. It goes by where her head, hooves and limbs are drawn, and by what's painted over what. It reads the drawing's figures and not its pixels, and tests in Chromium check that the style sheets leave those shapes in their places. test/colors.py reads screenshots of each coat at one moment of her walk. It checks that her limbs, hooves, prints, body and head stand out from the scenery, that her far legs are darker, and that only her sore hoof turns orange, once she's called. It also reads the chart for each of the five answers, in light and dark mode, and checks that every foot's bars stand out from the panel and that only the sore foot's are orange. It reads the answers' buttons after right and wrong calls too, and checks that only a correct call's is green. No test sees the colors of the chart's head trace, dashes and words, or of the rest of the page.

## The code

In site/src/, rules/ has plain types and functions, picture/ draws the cow and the lane, and parts/ has the views that screens share. chance.stet rolls the dice, behind a port so that a test can choose the cows and the herd. learner.stet holds what's saved, and round.stet and checking.stet hold a tab's own part in the drill and in a check. drill.stet, herd_check.stet, study.stet and record.stet are the four screens.

It uses Stet's look, icons, tabs, dialog, tooltips, shortcuts and data_table. It leaves out toasts, since a verdict has to stay beside the chart that explains it. The footfall chart is drawn by hand, since it's a timeline with one playhead and Stet has no part for charts here.
