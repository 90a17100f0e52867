// The dialog that explains the method and the marks, and lets her start over.
import widgets/dialog
import ./grid { Step }
import ./part { Rule }
import ./sheet { Mark }
import ./trainee
import ./wording

table meaning_of(mark: Mark) -> Str {
  :right         => "It follows from your earlier figures, and the system has the same."
  :carried       => "It follows from an earlier mistake of yours, so it isn't another."
  :back_on_track => "It doesn't follow from your figures, but it's the system's, and counts neither for nor against you. A 0 or a blank gets this mark only if your whole row is the system's, and isn't all zeros."
  :mistake       => "It doesn't follow. Your figure is struck out, beside the one that does."
  :filled        => "Its row isn't yours to do, so the page works it out from your other figures."
  :not_marked    => "The figure that follows from yours is too large to type."
}

pub view Help(on.close) {
  action start_over() {
    skip if running

    loss = "This forgets your product, and the rows that you've mastered."
    is_sure = await dialog.confirm(
      "Start over?",
      detail: if trainee.level == 1 { loss } else { "{loss} You go back to level 1." },
      accept: "Forget it all",
      is_destructive: true,
    )
    if not is_sure { return }
    trainee.start_over()
    await on.close()
  }

  <dialog.Dialog class="help" aria-label="How it works" on.close={on.close()}>
    <h2 tabindex="-1" autofocus>"How it works"</h2>
    <p>
      "A planning system starts from what customers want, and works down through a product one part at a time. "
      "The orders for one part become the use of those that go into it. Here, you're the system."
    </p>
    <h3>"The rows"</h3>
    <dl>
      for step in Step.all {
        <dt>{step.label}</dt> <dd>{wording.method_for_row(step, trainee.level)}</dd>
      }
    </dl>
    if trainee.level == 2 {
      <h3>"Safety stock and ordering rules"</h3>
      <dl>
        <dt>"Safety stock"</dt>
        <dd>
          "A part's cushion against surprises, which may be 0. The system plans never to end a week below it, and so it orders while there's still stock on the shelf."
        </dd>
        for rule in Rule.all {
          <dt>{wording.rule_name(rule, "N")}</dt> <dd>{wording.rule_meaning(rule, "N")}</dd>
        }
      </dl>
    }
    <h3>"The marks"</h3>
    <dl>
      for mark in Mark.all {
        <dt><span data-mark={mark}>{wording.mark_name(mark)}</span></dt>
        <dd>{meaning_of(mark)}</dd>
      }
    </dl>
    <footer>
      <button class="ghost danger" on.click={start_over()}>"Start over"</button>
      <button class="primary" on.click={on.close()}>"Back to the sheet"</button>
    </footer>
  </dialog.Dialog>
}
