# Reviews

## 2027-01-09, at 98af61f

I found one small bug, and no wrong figure, lost work or panic.

### What I tried

All of it was on the built page, in Chromium.

- 36 products and drills in a row, at both levels, a third of them with random mistakes. All 5,240
  figures agreed with a planner that I wrote apart, and no figure that followed was called a mistake.
- 1,440 changes of demand on their results. The arrows, the list, the refusals and the pick agreed
  with that planner, and her saved work, "Your plan" and "Your rows" never changed.
- Odd spellings of a demand, and ±9,999 in every cell. Week 8's orders, and 99 in weeks 5 to 8, at
  360 pixels.
- Two tabs, a frozen tab, the Back button, full storage, and saved work that was cut short.
- Double clicks on "See the results" and "Start over", and Escape at "Start over?".

### Bugs

**1. A click on an arrow is lost if it's also how she leaves a customers' figure, and the lanes
move.** It's minor: the plan is right, and a second click works.

- **Input:** do the first bicycle as in the ticket's case 5, with the wheels ordered as
  0 0 0 0 0 15 60 0. On the results, click week 8's customers and type 31. Without pressing Enter,
  click the arrow for the 60 bolts of week 6. Hold the button for about 0.1 seconds, as a person does.
- **Right answer:** the figure takes effect, and the 60 bolts are picked and explained. The ticket
  lets her enter a figure by leaving it, and that order is in both plans. It's what happens after a
  product with no mistakes.
- **What it did:** the figure took effect, but the click picked nothing. The reasons still began
  "Why order 120 bolts in week 4?".
- It also happens after a refused figure, such as 100, even with no mistakes. I saw both with a mouse
  at 1280 pixels and by touch at 360.

### For the owner to decide

README.md allows each of these, but they could mislead a trainee. The first four are on the first
bicycle.

1. **One wrong figure can be counted as two mistakes.** Write the system's Bicycle sheet, but with 15
   for 5 in week 6's Closing stock. Week 7's 0, which is the system's, is marked as a second mistake.
   A right figure that isn't 0 would be "back on track".
2. **A skipped cell can be named as a slip.** Get everything right but the Bolt's Use in week 6, and
   leave that blank. She's told "Shared part counted once", and the slip opens, though she added both
   parents in week 4. A blank in the Bicycle's Closing stock for week 2 is "Forgotten stock".
3. **Orders shifted the wrong way can go unnamed,** though SPEC.md says that the page distinguishes
   them. If she shifts every order later, the Bicycle's sheet names it. The Wheel's orders then all
   fall past week 8, and that sheet says only "Doesn't follow". So does the Bolt's, if she rounds
   batches down throughout.
4. **Many figures from 0 to 99 are refused,** as they'd need an order before week 1. Even one more
   bicycle in week 3 is. That was 269 of my 1,440 random changes. SPEC.md's rule is about problems,
   so the owner may prefer to show such a plan, with the order marked as late.
5. **At level 2, even lowering a figure can be refused.** On 3 of 300 Orders drills, some lower
   figure was. One bicycle on two weeks' cover wanted 0 25 0 10 25 15 0 5, and a 0 in week 4 got "With
   0 there, bolts would have to be ordered before week 1". That's true, but nothing tells her how less
   demand can need an earlier order.
