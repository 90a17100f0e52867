# Reviews

## 2027-01-09, at 98af61f

I found one small bug, and no wrong figure, lost work or panic.

### What I tried

All of it was on the built page, in Chromium.

- 36 products and drills in a row, at both levels, a third of them with random mistakes. All 5,240
  figures agreed with a planner that I wrote apart, and no figure that followed was called a mistake.
- 1,440 changes of demand on their results. The arrows, the list, the refusals and the pick agreed
  with that planner, and her saved work, "Your plan" and "Your rows" never changed.
- Odd spellings of a demand, and ±9,999 in every cell. Week 8's orders, and 99 in weeks 5 to 8, at
  360 pixels.
- Two tabs, a frozen tab, the Back button, full storage, and saved work that was cut short.
- Double clicks on "See the results" and "Start over", and Escape at "Start over?".

### Bugs

**1. A click on an arrow is lost if it's also how she leaves a customers' figure, and the lanes
move.** It's minor: the plan is right, and a second click works.

- **Input:** do the first bicycle as in the ticket's case 5, with the wheels ordered as
  0 0 0 0 0 15 60 0. On the results, click week 8's customers and type 31. Without pressing Enter,
  click the arrow for the 60 bolts of week 6. Hold the button for about 0.1 seconds, as a person does.
- **Right answer:** the figure takes effect, and the 60 bolts are picked and explained. The ticket
  lets her enter a figure by leaving it, and that order is in both plans. It's what happens after a
  product with no mistakes.
- **What it did:** the figure took effect, but the click picked nothing. The reasons still began
  "Why order 120 bolts in week 4?".
- It also happens after a refused figure, such as 100, even with no mistakes. I saw both with a mouse
  at 1280 pixels and by touch at 360.

### For the owner to decide

README.md allows each of these, but they could mislead a trainee. The first four are on the first
bicycle.

1. **One wrong figure can be counted as two mistakes.** Write the system's Bicycle sheet, but with 15
   for 5 in week 6's Closing stock. Week 7's 0, which is the system's, is marked as a second mistake.
   A right figure that isn't 0 would be "back on track".
2. **A skipped cell can be named as a slip.** Get everything right but the Bolt's Use in week 6, and
   leave that blank. She's told "Shared part counted once", and the slip opens, though she added both
   parents in week 4. A blank in the Bicycle's Closing stock for week 2 is "Forgotten stock".
3. **Orders shifted the wrong way can go unnamed,** though SPEC.md says that the page distinguishes
   them. If she shifts every order later, the Bicycle's sheet names it. The Wheel's orders then all
   fall past week 8, and that sheet says only "Doesn't follow". So does the Bolt's, if she rounds
   batches down throughout.
4. **Many figures from 0 to 99 are refused,** as they'd need an order before week 1. Even one more
   bicycle in week 3 is. That was 269 of my 1,440 random changes. SPEC.md's rule is about problems,
   so the owner may prefer to show such a plan, with the order marked as late.
5. **At level 2, even lowering a figure can be refused.** On 3 of 300 Orders drills, some lower
   figure was. One bicycle on two weeks' cover wanted 0 25 0 10 25 15 0 5, and a 0 in week 4 got "With
   0 there, bolts would have to be ordered before week 1". That's true, but nothing tells her how less
   demand can need an earlier order.

## 2027-01-09, at dc1c044

I found two small bugs, and no wrong figure on a sheet, lost work or panic. The code is as it was for
the review above, so that one's bug is still open.

### What I tried

All of it was on the built page, in Chromium, and in places that the review above didn't cover.

- 491 products and drills, all but 7 at level 2, and about a third with one of 11 bad habits. I
  checked each cell's working, each arrow's reason, the outcomes in "Your plan", each row's run and
  the rows asked for next against a model that I wrote apart. All agreed, with help and reloads mixed
  in.
- A sheet typed at full speed on a slowed processor, the keys that move among cells, and Enter held
  down at each question. Double taps on "Check this sheet", "Next", "Next product" and "Drill".
- Widths from 320 to 1280 pixels, dark mode and high contrast.
- Storage that's forbidden, and storage that's cleared while the page is open.
- 60 drills on a processor slowed four times. The slowest took 0.12 seconds to start.

### Bugs

**1. If the site's data is cleared during the first product, she's shown results for a sheet that she
never checked.** It takes a rare step, and a reload or the Bicycle's tab gets her out of it.

- **Input:** on a first visit, fill in the Bicycle's sheet correctly, check it, and click "Next:
  Wheel". With the tab still open, clear the site's data. I did so through Chromium's DevTools
  protocol, and also by `localStorage.clear()` in a second tab.
- **Right answer:** the Bicycle's empty sheet, as on a first visit. That's what she gets if the data
  is cleared during the second product. There are no results until every sheet is checked.
- **What it did:** it showed the results, under a disabled Wheel tab, headed "10 mistakes, and 8
  figures carried correctly". She had made none. "Your plan" said "5 bicycles short in week 5", the
  timeline gave away all the system's orders, and "Next product" skipped the bicycle.
- It's the same from the Bolt's sheet, and from the results.

**2. At some widths, a correction runs into the next week's figure.** It's minor, since picking the
cell shows its working.

- **Input:** use a screen 667 pixels wide, such as a small phone on its side. On the first product,
  get the Bicycle and the Wheel right. On the Bolt, get the Use right but never take it off, so that
  Closing stock is 110 110 110 170 230 230 230 230. Check the sheet.
- **Right answer:** each struck-out figure and its correction stay in their own cell, as they do at
  320 and 1280 pixels.
- **What it did:** they spilled out of their cells. Week 6's correction, 210, overlapped week 7's
  struck-out 230, so that they read as "210230".
- They overlap by 6 pixels at a width of 641, by 3 at 667 and by 2 at 993. At 700 and 1024 they're
  only 2 pixels apart, which is closer than each is to its own partner.

### For the owner to decide

Nothing rules these out, but they could mislead or hinder a trainee.

1. **A filled row's working can give away her answer, and isn't counted as help.** In a Closing stock
   drill, pick week 1's Shortage. Mine showed "0 use − 10 opening stock − 0 on order = −10 enough",
   and the closing stock was 10. At level 1 that works in any week with no shortage, and the row
   still counts.
2. **Writing spare stock as a negative shortage has no name.** On the first Bicycle's sheet, Shortage
   as −20 −20 0 −10 5 −5 10 25 is four mistakes, all "Doesn't follow". It's a likely habit for a
   beginner, and no product is built to catch it.
3. **One Enter turns off "Check an empty sheet?".** It writes a 0, so the sheet is no longer blank.
   On the first Wheel's sheet, Enter and then "Check this sheet" locked it with 5 mistakes, unasked,
   and ended her run in Closing stock.
4. **In high contrast, some of the results can't be seen.** Her own orders are bare figures with no
   arrows, the weeks' lines go, and the arrows that lead to the picked one look like the rest. The
   dots in "Your rows" all look empty.
