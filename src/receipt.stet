// What the player gets for sending a telegram: the bill, the message as it arrived, and a verdict.
import extra/term_ui as ui
import extra/tui { Style }
import ./app { Round }
import ./puzzle { Puzzle }
import ./score { Verdict, beats_clerk }
import ./styles

// Twelve pennies make a shilling.
fn in_shillings(pennies: Int) -> Text {
  if pennies % 12 == 0 { "{pennies / 12}s" } else { "{pennies / 12}s {pennies % 12}d" }
}

expect in_shillings(45) == "3s 9d" and in_shillings(48) == "4s"

// Hollow stars make the row up to three.
fn row_of_stars(count: Size) -> Text { "★".repeat(count) + "☆".repeat(max(3 - count, 0)) }

expect row_of_stars(0) == "☆☆☆" and row_of_stars(2) == "★★☆" and row_of_stars(4) == "★★★★"

fn remark(verdict: Verdict, bill: Int, puzzle: Puzzle) -> Text {
  gap = (bill - puzzle.clerks.bill()).abs()
  match verdict {
    :dearer => "The clerk smirks. He'd have sent it for {gap}d less."
    :tied => "A tie with the clerk. He always grabs the biggest saving first. Must you?"
    :beat_clerk =>
      "You beat the clerk by {gap}d! He counts it twice. The postmistress can do better."
    :matched_postmistress =>
      "You beat the clerk by {gap}d, and matched the postmistress. She offers you a biscuit."
    :beat_postmistress =>
      "You beat the clerk by {gap}d, and the postmistress too! She offers you his job."
  }
}

pub fn show(round: Round) {
  telegram = round.desk.telegram
  puzzle = round.puzzle.value
  bill = telegram.bill()
  verdict = score.verdict(bill, puzzle)
  is_helped = round.score.was_sent_with_help()
  stars = row_of_stars(score.stars(verdict, is_helped))
  color: tui.Color = if beats_clerk(bill, puzzle) { :green } else { :yellow }
  ui.panel("Post Office Telegraphs: receipt", height: :fill, padding: (1, 0), () => {
    ui.scroll("receipt", () => {
      ui.text("{stars}  {remark(verdict, bill, puzzle)}", style: Style { color, bold: true })
      if is_helped { ui.text("The postmistress helped you with this one.") }
      ui.label("")
      ui.text(
        "Message {telegram.message.size}d + codebook {telegram.codebook_cost()}d = {bill}d, or {in_shillings(bill)}. In plain words it was {telegram.original.size}d."
      )
      ui.label("")
      ui.label("Decoded at the other end:", style: styles.muted)
      ui.text(telegram.read_back().join(" ").upper_ascii(), style: styles.decoded_message)
    })
  })
}
