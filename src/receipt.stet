// What the player gets for sending a telegram: the bill, the message as it arrived, and a verdict.
import extra/term_ui as ui
import extra/tui { Style }
import ./app { Verdict }
import ./puzzle { Puzzle }
import ./telegram { Telegram }

// Twelve pennies make a shilling.
fn in_shillings(pennies: Int) -> Text {
  if pennies % 12 == 0 { "{pennies / 12}s" } else { "{pennies / 12}s {pennies % 12}d" }
}

expect in_shillings(45) == "3s 9d" and in_shillings(48) == "4s"

table stars(verdict: Verdict) -> Str {
  :dearer         => "☆☆☆"
  :tied           => "★☆☆"
  :beat_clerk     => "★★☆"
  :matched_record => "★★★"
  :beat_record    => "★★★★"
}

fn remark(verdict: Verdict, bill: Int, puzzle: Puzzle) -> Text {
  gap = (bill - puzzle.clerks.bill()).abs()
  match verdict {
    :dearer => "The clerk smirks. He'd have sent it for {gap}d less."
    :tied => "A tie with the clerk. He always grabs the biggest saving first. Must you?"
    :beat_clerk =>
      "You beat the clerk by {gap}d! He counts it twice. The postmistress can do better."
    :matched_record =>
      "You beat the clerk by {gap}d, and matched the postmistress. She offers you a biscuit."
    :beat_record =>
      "You beat the clerk by {gap}d, and the postmistress too! She offers you his job."
  }
}

pub fn show(telegram: Telegram, puzzle: Puzzle) {
  bill = telegram.bill()
  verdict = app.verdict(bill, puzzle)
  color: tui.Color = if verdict is :dearer | :tied { :yellow } else { :green }
  ui.panel("Post Office Telegraphs: receipt", height: :fill, padding: (1, 0), () => {
    ui.scroll("receipt", () => {
      ui.text("{stars(verdict)}  {remark(verdict, bill, puzzle)}", style: Style {
        color,
        bold: true,
      })

      ui.label("")
      ui.text(
        "Message {telegram.message.size}d + codebook {telegram.codebook_cost()}d = {bill}d, or {in_shillings(bill)}. In plain words it was {telegram.original.size}d."
      )
      ui.label("")
      ui.label("Decoded at the other end:", style: Style { dim: true })
      paper = Style { color: :numbered(16), background: :numbered(230) }
      ui.text(telegram.read_back().join(" ").upper_ascii(), style: paper)
    })
  })
}
