// The notice that her saved work couldn't be read.
import icons { Icon }
import widgets/toasts
import ./trainee
import ./training { Training }

pub view LossNotice() {
  // A toast that has a button goes when its task stops, which is how "Start over" takes it away.
  task tell {
    run while trainee.has_loss_notice

    _ = await toasts.show_with_button(
      notice_text(trainee.current),
      "OK",
      kind: :warning,
      duration: 0s,
    )
    trainee.dismiss_loss_notice()
  }

  <toasts.ToastList>
    view icon(_) { <Icon name={icons.triangle_alert}/> }
  </toasts.ToastList>
}

// A tab that was open when the damage was done still has her work, and goes on from that.
fn notice_text(training: Training) -> Text {
  text = "Your saved work couldn't be read, so the drill has started again."
  if training.attempt == Training().attempt { return text }
  "{text} It starts from the work that was open in this tab."
}
