# Reviews

The four bugs below have since been fixed, and a held arrow key is now one step.

## 2027-01-09, at 21e60c2

Two small bugs, both on phones. Nothing wrong was found in a shot, a count, a verdict, a peg or a roll.

### Bugs, worst first

**1. A slider whose touch is interrupted changes the table, but the change isn't saved or put into Undo.**
- Input: on a touch screen of 390 by 844, choose Round. Slide Guests from 6 to 10 with a finger, and have the system cancel the touch before it's lifted, as a call or an edge swipe can. (Seen in Chromium, by sending `touchCancel` in place of `touchEnd` to DevTools' `Input.dispatchTouchEvent`.) Pass the salt, and then do one of the three things below.
- Right: either the slider goes back to 6, as a handle does when its touch is interrupted, or the 10 guests are kept as one step. README.md says that the open table is kept in the browser, and that every change goes into its Undo.
- Seen: the page goes on showing 10 guests, and passes the salt for 10, with no warning. Then:
  - Undo takes back two changes, to the ellipse with 6 guests. Redo gives Round with 6, and is then disabled, so the table with 10 is lost.
  - A reload gives Round with 6.
  - Going to "Six dinners" and back gives Round with 6.

  If the finger is lifted as usual, all three keep the 10.

**2. On a phone, the help opens scrolled to its end, past its title and its first rules.**
- Input: in a fresh browser, press "How to play" at 390 by 844, or at 844 by 390.
- Right: it opens at its beginning, since that's where a newcomer learns to bend and aim.
- Seen: at 390 by 844, "How to play" and all of "Bend the table" are out of sight above, and it seems to begin at "Aim". At 844 by 390 it begins at "Stuck?", so bending, aiming, visits, fairness and "Roll on" are all out of sight. Scrolling up shows them. It also opens past its title at 375 by 667, 320 by 568 and 1366 by 650, but not at 1366 by 768.

### For the owner to decide

Each of these was seen, and agrees with README.md.
- **Should holding an arrow key be one step of Undo?** Each repeat is a step, and only 1,000 are kept. Bend the ellipse, choose Peanut, and hold Right for 1,000 repeats, which is about half a minute at a usual rate. Undo can no longer reach the bent ellipse. A whole drag or slide is one step.
- **Should a double click on a dinner start it over?** Bend The banquet, go to Supper for five, and double-click The banquet. The second click puts it back to its opening, and nothing says so, so the bends look lost. Undo brings them back.
- **Should help on a copy of a dinner cost its star?** At Match night, copy the link and open it. At the open table, the butler gives 103°. Aim there at Match night, and it's won with "1 of 6 unaided".
- **Should small wobbles that add up be forgiven on the stadium?** Drag its upper right handle 20 left and 8 down, twice, which leaves it 16 off level. Now an exactly level drag of the right handle, 150 inward, stops after 35 with "The rim can't bend that sharply." If the first two drags are level, it goes all the way.

Three gaps that earlier tickets chose to keep were tried too, and are as README.md says: salt creeps along a tangent, even when it's rolled on; an older link that's cut in its last number opens; and a browser that can't save forgets help at a reload.

### What was tried

All of it was on the built page in Chromium, with emulated touch. No real phone or other browser was used.
- 750 random tables were opened by link and rolled on to 180 bounces. A separate model checked the drawn rim for crossings, and each leg, angle, count and verdict, and that the roll moved no earlier leg.
- 1,576 random steps in two tabs: drags, pegs, sliders, dinners, helpers, rolls, Undo and reloads. Each tab always showed the saved table, and no step changed another table.
- Keys with the focus on a slider, a switch or the help; repeated taps on "Roll on"; a drag that ends outside the picture; going Back to a page that another tab had changed; storage that's full or forbidden; and a full Undo history.
- The carpenter when his workers can't be loaded, a tiny table, a narrow waist, and the saved drawing after two rolls.
- The verdict and the buttons in 23 windows, from 320 by 568 and 568 by 270 to 1920 by 1080.

## 2027-01-09, again, at 3f6ccb4

This review looked where the one above didn't. It found two more small bugs, and again nothing wrong in a count, a verdict or a helper's answer. The code hasn't changed, so the two bugs above still stand.

### Bugs, worst first

**1. On a phone, a swipe that scrolls the page changes the table if it begins on a slider.**
- Input: on a touch screen of 390 by 844, in a fresh browser, choose Round and press Undo. Pass the salt, and roll on once. Put a finger on the Guests track, four fifths of the way along, and swipe straight up by 100 pixels, as you would to reach the aim buttons or the tally.
- Right: the page scrolls, and the table stays as it was. The finger never moved along the slider, and the three sliders lie across the way to everything below them.
- Seen: the page scrolls, and Guests goes from 6 to 10 and is saved. The string and its counts are cleared, and Redo is disabled, so the Round table that it led to is lost. Undo brings back the 6 guests, but not the string or that table. It's the same in the scrolling panel at 844 by 390.

  A bare slider in Chromium also jumps under such a swipe. Unlike bug 1 of the review above, the finger is lifted as usual.

**2. When several links are opened at once, all but one of their tables can be lost, though every tab says that its link has opened.**
- Input: choose Peanut. Then open these in three new tabs at the same moment, as opening a folder of bookmarks would:
  - `?table=v2_egg_820_6_90_48_-40_150_0_0_0_0_0_0_0_0_0_0_0_0_0_0_0_0_end`
  - the same with `round` in place of `egg`
  - the same with `stadium`
- Right: each link is a step of the open table, as README.md says, so all three tables can be reached by Undo. That's what happens when they're opened 0.1 seconds apart or more.
- Seen: all three tabs show the stadium and say "This is the table from your link." The saved Undo has only the ellipse, the peanut and the stadium. The links are gone from the tabs' addresses too, so the egg and the round table have to be opened again from wherever their links were kept. Which one survives varies. Two of the three were lost in all 9 tries at the same moment, at least one in all 5 tries at 20 ms apart, and one in 3 of 5 at 50 ms. Your own table was never lost.

### For the owner to decide

Each of these was seen, and neither SPEC.md nor README.md rules it out.
- **Should a pinch on the picture zoom it?** At 390 by 844, spreading two fingers on the cloth zooms nothing, and turns the aim toward the first finger, from 82.0° to 305.7° in one try. Undo brings the aim back.
- **Should a held P or S act just once?** Each repeat counts. Holding S for 10 repeats saves 11 copies of the drawing. Holding P flips between skipping to the end and passing it again, which forgets any bounces that were rolled on.
- **May one guest hide another?** In The banquet, with mirrored pulls, drag the right handle 150 inward. Lulu's face covers Ada's, and Gus's covers Finn's, so ten faces show for twelve guests. Every name and count can still be read.
- **Should a win outlast a crash that comes just after it?** A browser that was killed 2 seconds after Supper for five was won came back without the win, its star or the last change to the open table. Killed after 12 seconds, or closed as usual, it kept them all.
- **Should the panels fit a phone with large text?** With the browser's text at 24 pixels, the page is 473 wide in a window of 390, and the tally's numbers are off the right edge until you scroll sideways. At the usual size the panels are only 8 too wide, which adds a sideways scrollbar at 667 by 375.

### What was tried

All of it was on the released site in Chromium, with emulated touch. No real phone or other browser was used.
- Whether the carpenter leaves out a fair bend, which is only tested. On four tables, two of them mirrored, all 2,528 bends were laid and passed one by one. The fair ones were exactly his 522 pegs, and 60 drags onto pegs were all fair.
- Each of the butler's 237 fair aims at the dinners' openings, where aiming is allowed. All were fair when passed.
- 3,248 random tables on a phone, most with 12 guests. No count lay on a face, a handle, the salt or another count, no name lay on a name, and none of them was cut off. The slowest took 30 ms to lay.
- Drags that meet the help, a right click, Undo, an arrow key, a second finger on a slider, or a phone that's turned. None got stuck.
- The order of Tab, keys after the focused button goes or is disabled, Caps Lock, and a Russian layout, where Ctrl+Z works but the R key doesn't.
- Twelve odd addresses, among them bad escapes, huge numbers and rims that are pulled flat; going Back with the browser's page cache off; and storage that another tab clears.
- The notes that the sound starts, which matched each guest's count through a roll; a light theme and forced colors; and the panels and the link's message in 11 windows.
