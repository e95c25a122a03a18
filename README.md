# Spotting the Sore Foot

A drill that teaches hoof trimmers to find a cow's lame leg, and weakens whichever sign they depend on. It's a web page with no server, written in Stet. Stet's pages are experimental, and this one has been tried only in Chromium.

- **Drill.** A cow walks from one barn to the other. Pick a leg or call her sound, or walk her back to see her other side. She's then replayed with her sore leg marked, above a footfall chart that you can drag through. The keys are Q, W, A and S for the legs, X for sound, N for the next cow, B to walk her back and P to pause.
- **Study pen.** Choose the sore leg yourself, and turn each sign up and down.
- **Your record.** See how far each sign has faded, which you lean on, and which legs you mix up. It's kept in your browser.

To run it, with Node 22.15 or later:

    stet run --watch    # serves it at http://127.0.0.1:8080
    stet test           # runs the tests, some of them in Chromium
    stet prove          # proves the claims
    stet release        # writes the site to site/dist

The cow is a simplification. Her figures were chosen to be teachable, aren't clinical measurements, and are given for a cow of middling size whatever size she's drawn.

## How the drill adapts

There are four signs, each with five strengths from obvious to faint. A short step, a brief stance and a head nod each locate the sore leg. An arched back says only that she's lame.

- Each of the five answers is equally likely for every cow. Among the first three cows, a lame one shows every sign. After that, two lame cows in three test a single sign, and the rest show them all.
- Three passed tests in a row fade a sign by one strength, and two failed ones in a row bring it back by one. Three in a row at its faintest master it.
- You *lean on* a sign if, over the last six tests of each, your pass rate with it is at least 50 points above that with some locating sign that's drawn no fainter. Each needs two tests to count. Both signs' tests are marked as the first sign's would be. So when the arch is in question, calling any leg passes the other sign's tests too: if you pass both tests of the arch and name the wrong leg in both tests of the nod, you saw all four cows to be lame, and don't lean on the arch. You would if you'd called the nodding cows sound.
- A sign that you lean on is drawn two strengths fainter, down to faint, on cows that show every sign.
- The brief asks both that signs be tested one at a time and that a lame cow always show which leg is sore. An arched back alone would break the second rule, so its test also has a faint trace of your least mastered locating sign. Calling any leg passes it, though a wrong leg still counts as a confusion. Calling a sound cow lame ends your run on the arch.

## The rules, and how they're checked

The claims are in site/src/rules/. They hold for calls that return, and none says what a view draws.

| Rule | Proved | Only tested |
|-|-|-|
| Each cow is sound or has exactly one sore leg. | Her type can't hold two. | |
| A lame cow always shows a sign that identifies her sore leg. | Her gait points to that leg, by at least 14 cm between the pair's steps, 6% of a stride on the ground or a 4 cm nod, and never points to a good leg. A sign that she wasn't given doesn't show. The study pen's rule keeps her last locating sign. | That the drawing follows the gait. A test onlooker works out the answer from the drawn hooves and head alone, for each leg, heading and locating sign at its faintest. |
| Left and right are the cow's own. | The side that faces you follows from her heading. Her heading has no effect on her condition. | That the near and far legs are drawn and labelled accordingly. |
| Coat and size never hint at the answer. | For the same other dice, changing her looks changes neither her answer nor her signs, and her looks don't depend on your record. | That the dice are independent, over 100,000 cows. |
| Signs are tested one at a time. | A test shows its sign at your level and no other, apart from the arch's one faint companion. | Which sign is tested next. |
| Mastered signs get subtler. | A level moves only on a test of that sign, by the runs above. A lower strength is a smaller departure from a sound walk. | |
| A sign that you depend on is weakened. | A sign is leaned on just when the rule above says so. On a cow with every sign it's then dealt two strengths fainter, down to faint, and the others are dealt at their levels. | |
| Side and front-to-back confusions are tracked. | Each call gets the verdict that fits it, and is tallied once. | The totals, the map and the table that are made from the tally, and saving it. |
| The chart explains the answer. | A foot's bars cover just the moments when the gait has it on the ground. | The figures and words that are shown. |

Nobody has tested whether a person can see the faintest signs, or whether the drill helps with real cows.

## The code

In site/src/, rules/ has plain types and functions, picture/ draws the cow and the lane, and parts/ has the views that screens share. round.stet and learner.stet hold the drill's state, and drill.stet, study.stet and record.stet are the three screens.

It uses Stet's look, icons, tabs, dialog, tooltips, shortcuts and data_table. It leaves out toasts, since a verdict has to stay beside the chart that explains it. The footfall chart is drawn by hand, since it's a timeline with one playhead and Stet has no part for charts here.
