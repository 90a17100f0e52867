// A figure that shrinks if it's too long for its place, whose width a style sheet gives as
// `--room`.
import ./wording { figure_text }

pub view Digits(figure: Int) {
  live text = figure_text(figure)

  <span class="digits" style.--length={@text.char_count()}>{@text}</span>
}
