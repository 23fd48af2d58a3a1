# Reviews

## 2027-01-09, at 21e60c2

Two small bugs, both on phones. Nothing wrong was found in a shot, a count, a verdict, a peg or a roll.

### Bugs, worst first

**1. A slider whose touch is interrupted changes the table, but the change isn't saved or put into Undo.**
- Input: on a touch screen of 390 by 844, choose Round. Slide Guests from 6 to 10 with a finger, and have the system cancel the touch before it's lifted, as a call or an edge swipe can. (Seen in Chromium, by sending `touchCancel` in place of `touchEnd` to DevTools' `Input.dispatchTouchEvent`.) Pass the salt, and then do one of the three things below.
- Right: either the slider goes back to 6, as a handle does when its touch is interrupted, or the 10 guests are kept as one step. README.md says that the open table is kept in the browser, and that every change goes into its Undo.
- Seen: the page goes on showing 10 guests, and passes the salt for 10, with no warning. Then:
  - Undo takes back two changes, to the ellipse with 6 guests. Redo gives Round with 6, and is then disabled, so the table with 10 is lost.
  - A reload gives Round with 6.
  - Going to "Six dinners" and back gives Round with 6.

  If the finger is lifted as usual, all three keep the 10.

**2. On a phone, the help opens scrolled to its end, past its title and its first rules.**
- Input: in a fresh browser, press "How to play" at 390 by 844, or at 844 by 390.
- Right: it opens at its beginning, since that's where a newcomer learns to bend and aim.
- Seen: at 390 by 844, "How to play" and all of "Bend the table" are out of sight above, and it seems to begin at "Aim". At 844 by 390 it begins at "Stuck?", so bending, aiming, visits, fairness and "Roll on" are all out of sight. Scrolling up shows them. It also opens past its title at 375 by 667, 320 by 568 and 1366 by 650, but not at 1366 by 768.

### For the owner to decide

Each of these was seen, and agrees with README.md.
- **Should holding an arrow key be one step of Undo?** Each repeat is a step, and only 1,000 are kept. Bend the ellipse, choose Peanut, and hold Right for 1,000 repeats, which is about half a minute at a usual rate. Undo can no longer reach the bent ellipse. A whole drag or slide is one step.
- **Should a double click on a dinner start it over?** Bend The banquet, go to Supper for five, and double-click The banquet. The second click puts it back to its opening, and nothing says so, so the bends look lost. Undo brings them back.
- **Should help on a copy of a dinner cost its star?** At Match night, copy the link and open it. At the open table, the butler gives 103°. Aim there at Match night, and it's won with "1 of 6 unaided".
- **Should small wobbles that add up be forgiven on the stadium?** Drag its upper right handle 20 left and 8 down, twice, which leaves it 16 off level. Now an exactly level drag of the right handle, 150 inward, stops after 35 with "The rim can't bend that sharply." If the first two drags are level, it goes all the way.

Three gaps that earlier tickets chose to keep were tried too, and are as README.md says: salt creeps along a tangent, even when it's rolled on; an older link that's cut in its last number opens; and a browser that can't save forgets help at a reload.

### What was tried

All of it was on the built page in Chromium, with emulated touch. No real phone or other browser was used.
- 750 random tables were opened by link and rolled on to 180 bounces. A separate model checked the drawn rim for crossings, and each leg, angle, count and verdict, and that the roll moved no earlier leg.
- 1,576 random steps in two tabs: drags, pegs, sliders, dinners, helpers, rolls, Undo and reloads. Each tab always showed the saved table, and no step changed another table.
- Keys with the focus on a slider, a switch or the help; repeated taps on "Roll on"; a drag that ends outside the picture; going Back to a page that another tab had changed; storage that's full or forbidden; and a full Undo history.
- The carpenter when his workers can't be loaded, a tiny table, a narrow waist, and the saved drawing after two rolls.
- The verdict and the buttons in 23 windows, from 320 by 568 and 568 by 270 to 1920 by 1080.
