// What the player gets for sending a telegram: the bill, the message as it arrived, and a verdict.
import extra/term_ui as ui
import extra/tui { Style }
import ./app { Round, Verdict }
import ./puzzle { Puzzle }
import ./styles

// Twelve pennies make a shilling.
fn in_shillings(pennies: Int) -> Text {
  if pennies % 12 == 0 { "{pennies / 12}s" } else { "{pennies / 12}s {pennies % 12}d" }
}

expect in_shillings(45) == "3s 9d" and in_shillings(48) == "4s"

table stars(verdict: Verdict, is_helped: Bool) -> Str {
  :dearer               | _     => "☆☆☆"
  :tied                 | _     => "★☆☆"
  :beat_clerk           | _     => "★★☆"
  :matched_postmistress | true  => "★★☆"
  :matched_postmistress | false => "★★★"
  :beat_postmistress    | _     => "★★★★"
}

test "a helped bill earns two stars at most, unless it beats the postmistress" {
  expect Verdict.all.map(verdict => stars(verdict, false).count("★")) == [0, 1, 2, 3, 4]
  expect Verdict.all.map(verdict => stars(verdict, true).count("★")) == [0, 1, 2, 2, 4]
}

fn remark(verdict: Verdict, bill: Int, puzzle: Puzzle) -> Text {
  gap = (bill - puzzle.clerks.bill()).abs()
  match verdict {
    :dearer => "The clerk smirks. He'd have sent it for {gap}d less."
    :tied => "A tie with the clerk. He always grabs the biggest saving first. Must you?"
    :beat_clerk =>
      "You beat the clerk by {gap}d! He counts it twice. The postmistress can do better."
    :matched_postmistress =>
      "You beat the clerk by {gap}d, and matched the postmistress. She offers you a biscuit."
    :beat_postmistress =>
      "You beat the clerk by {gap}d, and the postmistress too! She offers you his job."
  }
}

pub fn show(round: Round) {
  telegram = round.desk.telegram
  puzzle = round.puzzle.value
  bill = telegram.bill()
  verdict = app.verdict(bill, puzzle)
  color: tui.Color = if verdict is :dearer | :tied { :yellow } else { :green }
  ui.panel("Post Office Telegraphs: receipt", height: :fill, padding: (1, 0), () => {
    ui.scroll("receipt", () => {
      ui.text(
        "{stars(verdict, round.was_sent_with_help)}  {remark(verdict, bill, puzzle)}",
        style: Style { color, bold: true },
      )

      if round.was_sent_with_help { ui.text("The postmistress helped you with this one.") }
      ui.label("")
      ui.text(
        "Message {telegram.message.size}d + codebook {telegram.codebook_cost()}d = {bill}d, or {in_shillings(bill)}. In plain words it was {telegram.original.size}d."
      )
      ui.label("")
      ui.label("Decoded at the other end:", style: styles.muted)
      ui.text(telegram.read_back().join(" ").upper_ascii(), style: styles.decoded_message)
    })
  })
}
